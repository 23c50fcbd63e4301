// Deleting the stored files that no upload has.
import io
import server/http
import server/jobs
import server/saved_state { Tx }
import ./disk { FilesFolder }
import ./state { State, database }

// Each job holds a stored file's id. Sharing only moves an upload to a file that's in use, so a
// file that has gone out of use never comes back.
data Deletions {}
Deletions is jobs.Queue { name = "deletions" }

pub fn add_job(edit router: http.Router<Text>) {
  router.background(
    () => Deletions {}.run_calls(database, :one_peer, job => disk.remove(job.value))
  )
}

// Every change calls this, to add a job for each file that it leaves unused.
pub inline fn schedule(before: State, after: State, edit tx: Tx) {
  var unused = List<Text>()
  _ = after.uploads.all_old_rows(before.uploads, upload => {
    if not after.is_in_use(upload.file.id) { unused.push(upload.file.id) }
    true
  })

  for id in unused { Deletions {}.add(edit tx, "disk", id) }
}

// Deletes what's left of uploads that a crash cut short. Call it before any upload can begin.
pub fn sweep(folder: FilesFolder) {
  for name in io.list_names(folder.path) {
    if not database.state().is_in_use(name) { io.remove("{folder.path}/{name}", durable: false) }
  }
}
