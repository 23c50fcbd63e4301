// Deleting the stored files that no upload has.
import io
import server/http
import server/jobs
import server/saved_state { Tx }
import ./disk { FilesFolder }
import ./housekeeping
import ./state { State, UnusedFile, database }

// Each job holds a stored file's id. Sharing only moves an upload to a file that's in use, so a
// file that has gone out of use never comes back.
data Deletions {}
Deletions is jobs.Queue { name = "deletions" }

pub fn add_job(edit router: http.Router<Text>) {
  router.background(
    () => jobs.when_due(database, state => state.unused_files.times(it => it.deletion), begin)
  )
  router.background(
    () => Deletions {}.run_calls(database, :one_peer, job => disk.remove(job.value))
  )
}

// Every change calls this, to set a time for deleting each file that it leaves unused.
pub inline fn schedule(before: State, edit after: State, now: Moment) {
  var unused = List<(Text, Moment)>()
  _ = after.uploads.all_changes(before.uploads, (_, was, saved) => {
    upload = was else return true
    if after.is_in_use(upload.file.id) { return true }

    // Nobody else can have had a say in this one. If it waited too, a client could fill the disk by
    // uploading and deleting.
    was_never_shared = saved is none and not upload.is_settled and not upload.was_published
    unused.push((upload.file.id, if was_never_shared { now } else { housekeeping.time_after(now) }))
    true
  })

  for (id, delete_at) in unused { after.unused_files.put(id, UnusedFile { delete_at }) }
}

fn begin(edit state: State, edit tx: Tx, id: Str) {
  state.unused_files.remove(id)
  Deletions {}.add(edit tx, "disk", id)
}

// Deletes what's left of uploads that a crash cut short. Call it before any upload can begin.
pub fn sweep(folder: FilesFolder) {
  for name in io.list_names(folder.path) {
    if not database.state().is_in_use(name) { io.remove("{folder.path}/{name}", durable: false) }
  }
}
