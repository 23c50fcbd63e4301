// Deleting, while the server runs, the stored files that no upload has. recovery.stet sees to any
// that are left at a start.
import system
import server/http
import server/jobs
import server/rules
import server/saved_state { Tx }
import server/store
import ./disk
import ./earlier_uploads
import ./housekeeping
import ./state { State, UnusedFile, database }

// Each job holds a stored file's id, or a partial file's name. An upload never moves to another
// file, so one that has gone out of use never comes back.
data Deletions {}
Deletions is jobs.Queue { name = "deletions" }

// Owners take turns, so a partial file doesn't wait behind thousands of stored ones.
const job_owner = "disk"
const partial_job_owner = "partial files"

pub fn add_job(edit router: http.Router<Text>) {
  router.background(
    () => jobs.when_due(database, state => state.unused_files.times(it => it.deletion), begin)
  )
  router.background(
    () => Deletions {}.run_calls(
      database,
      :one_peer,
      job => disk.with_lock(job.value, () => disk.remove(job.value)),
    )
  )
}

// Every change calls this, to set a time for deleting each file that it leaves unused.
pub inline fn schedule(before: State, edit after: State, now: Moment) {
  var unused = List<(Text, Moment)>()
  _ = after.uploads.all_changes(before.uploads, (id, was, saved) => {
    upload = was else return true
    if saved is not none { return true }

    // Nobody else can have had a say in this one. If it waited too, a client could fill the disk by
    // uploading and deleting.
    was_never_shared = not upload.is_settled and not upload.was_published
    delete_at = if was_never_shared { now } else { housekeeping.time_after(now) }

    // If an earlier version shared it, other uploads may still have its file.
    if not after.is_in_use(upload.file.id) { unused.push((upload.file.id, delete_at)) }
    if earlier_uploads.backup_link(id, upload) is some(link) { unused.push((link, delete_at)) }
    true
  })

  for (id, delete_at) in unused { after.unused_files.put(id, UnusedFile { delete_at }) }
}

// Every change calls this too, to delete the bytes of each unfinished upload that it ends.
pub inline fn discard_partial_files(before: State, after: State, edit tx: Tx) {
  var ended = List<Text>()
  _ = after.unfinished.all_changes(before.unfinished, ((_, id), _, upload) => {
    if upload is none { ended.push(id) }
    true
  })

  for id in ended {
    Deletions {}.add(edit tx, partial_job_owner, disk.partial_name(id))
  }
}

fn begin(edit state: State, edit tx: Tx, id: Str) {
  state.unused_files.remove(id)
  Deletions {}.add(edit tx, job_owner, id)
}

// The files that have a deletion job. A queue shows only its first job and those that have failed,
// so this cancels each in turn, in a change that isn't saved.
pub fn queued_deletions() -> Set<Text> {
  var ids = database.change(rules.no_caller(), (_, tx) => {
    tx.rollback()
    var waiting = Set<Text>()
    for owner in [job_owner, partial_job_owner] {
      while Deletions {}.first_for(tx, owner) is some(job) {
        waiting.add(job.value)
        Deletions {}.cancel(edit tx, job)
      }
    }

    waiting
  })

  failed = store.read_state(database.jobs(), all => all.stuck(Deletions {}, system.no_limit))
  for job in failed { ids.add(job.value) }
  ids
}
