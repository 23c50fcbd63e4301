// Deleting the stored files that no upload has, or setting them aside if they may still be wanted.
import error
import file_changes
import file_details
import file_trees
import io
import system
import server/http
import server/jobs
import server/rules
import server/saved_state { Tx }
import server/store
import ./disk { FilesFolder }
import ./housekeeping
import ./state { State, UnusedFile, database }

// Each job holds a stored file's id, or a partial file's name. An upload never moves to another
// file, so one that has gone out of use never comes back.
data Deletions {}
Deletions is jobs.Queue { name = "deletions" }

// Owners take turns, so a partial file doesn't wait behind thousands of stored ones.
const job_owner = "disk"
const partial_job_owner = "partial files"

pub fn add_job(edit router: http.Router<Text>) {
  router.background(
    () => jobs.when_due(database, state => state.unused_files.times(it => it.deletion), begin)
  )
  router.background(
    () => Deletions {}.run_calls(
      database,
      :one_peer,
      job => disk.with_lock(job.value, () => disk.remove(job.value)),
    )
  )
}

// Every change calls this, to set a time for deleting each file that it leaves unused.
pub inline fn schedule(before: State, edit after: State, now: Moment) {
  var unused = List<(Text, Moment)>()
  _ = after.uploads.all_changes(before.uploads, (id, was, saved) => {
    upload = was else return true
    if saved is not none { return true }

    // Nobody else can have had a say in this one. If it waited too, a client could fill the disk by
    // uploading and deleting.
    was_never_shared = not upload.is_settled and not upload.was_published
    delete_at = if was_never_shared { now } else { housekeeping.time_after(now) }
    if not after.is_in_use(upload.file.id) { unused.push((upload.file.id, delete_at)) }
    if id != upload.file.id { unused.push((id, delete_at)) }  // See `link_earlier_uploads`.
    true
  })

  for (id, delete_at) in unused { after.unused_files.put(id, UnusedFile { delete_at }) }
}

// Every change calls this too, to delete the bytes of each unfinished upload that it ends.
pub inline fn discard_partial_files(before: State, after: State, edit tx: Tx) {
  var ended = List<Text>()
  _ = after.unfinished.all_changes(before.unfinished, ((_, id), _, upload) => {
    if upload is none { ended.push(id) }
    true
  })

  for id in ended {
    Deletions {}.add(edit tx, partial_job_owner, disk.partial_name(id))
  }
}

fn begin(edit state: State, edit tx: Tx, id: Str) {
  state.unused_files.remove(id)
  Deletions {}.add(edit tx, job_owner, id)
}

// Call this before opening the store, which would make an empty one in place of one that's missing.
pub fn require_store(data: Path, folder: FilesFolder) {
  if has_store(data) or not io.exists(folder.path) or io.list_names(folder.path).is_empty() {
    return
  }

  fail error.other(
    "the store is missing from DATA, but DATA/files isn't empty. Put the store back, or to start with no data, move DATA/files elsewhere"
  )
}

// The server library keeps the store in these two files, and starts afresh if both are empty.
fn has_store(data: Path) -> Bool {
  ["state.0", "state.1"].any(name => io.stat("{data}/{name}") is some(file) and file.size > 0)
}

// An upload's file is named by its id, unless an earlier version saved it. That shared storage by
// giving several uploads one file's name, which another store may have deleted. So each of those
// keeps a link under its own id too, from which this puts the name back.
pub fn link_earlier_uploads(folder: FilesFolder) {
  for (id, upload) in database.state().uploads.all().to_list() {
    if id == upload.file.id { continue }

    {
      disk.add_name(from: id, to: upload.file.id)
      if upload.is_settled { disk.add_name(from: upload.file.id, to: id) }
    } catch failure {
      Log.line("start: couldn't link a stored file: {failure}")
    }
  }

  io.sync(folder.path)
}

// Deletes the uploads and links that a crash cut short and the files that were waiting to be
// deleted. Any other file that no upload has is set aside, since the store may have been restored
// from before it was saved. Call this before any upload can begin.
pub fn sweep(folder: FilesFolder, set_aside: Path) {
  _ = file_changes.remove_temps(folder.path)  // A piece's file has a name for a moment.
  queued = queued_deletions()
  var moved = 0
  for name in io.list_names(folder.path) {
    path: Path = "{folder.path}/{name}"
    if is_kept(database.state(), name) or io.stat_no_follow(path)?.kind == :folder { continue }

    is_unwanted = database.state().unused_files.has(name) or queued.has(name)
    is_cut_short = file_trees.is_unfinished(name) or name.ends_with(disk.new_link_suffix)
    if is_unwanted or is_cut_short {
      io.remove(path, durable: false)
    } else {
      io.make_folders(set_aside)
      file_details.move(path, free_path(set_aside, name))
      moved += 1
    }
  }

  Log.line("start: moved {moved} of the files in DATA/files to DATA/set-aside")
}

fn is_kept(state: State, name: Str) -> Bool {
  state.is_in_use(name)
    or state.uploads.has(name)
    or state.unfinished.count_by(it => it.partial_file, name) > 0
}

// The files that have a deletion job. A queue shows only its first job and those that have failed,
// so this cancels each in turn, in a change that isn't saved.
fn queued_deletions() -> Set<Text> {
  var ids = database.change(rules.no_caller(), (_, tx) => {
    tx.rollback()
    var waiting = Set<Text>()
    for owner in [job_owner, partial_job_owner] {
      while Deletions {}.first_for(tx, owner) is some(job) {
        waiting.add(job.value)
        Deletions {}.cancel(edit tx, job)
      }
    }

    waiting
  })

  failed = store.read_state(database.jobs(), all => all.stuck(Deletions {}, system.no_limit))
  for job in failed { ids.add(job.value) }
  ids
}

fn free_path(folder: Path, name: Str) -> Path {
  var path: Path = "{folder}/{name}", copies = 1
  while io.stat_no_follow(path) is not none {
    copies += 1
    path = "{folder}/{name}.{copies}"
  }

  path
}
