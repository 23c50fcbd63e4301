// Sharing storage between uploads that have the same bytes. This is the only code that looks across
// clients. It runs as a job, long after the upload, and housekeeping.stet says why.
import error
import tasks
import server/http
import server/jobs
import server/rules
import server/saved_state { Tx }
import ./comparison
import ./disk { Inode, StoredFile, Unreadable }
import ./state { State, Upload, database }

// Each job holds an upload's id.
data Comparisons {}
Comparisons is jobs.Queue { name = "comparisons" }

// A job's owner is its checksum, and an owner's jobs take turns. Otherwise two uploads that arrive
// together could each settle without seeing the other.
const options = jobs.Options {
  max_concurrent: 2,
  max_concurrent_per_owner: 1,
  try_timeout: 2h,
  limits: tasks.Limits { cpu: :total(10m) },
}

pub fn add_job(edit router: http.Router<Text>) {
  router.background(
    () => jobs.when_due(database, state => state.uploads.times(it => it.comparison), begin)
  )
  router.background(() => Comparisons {}.run(database, :exact, share, settle, options))
}

fn begin(edit state: State, edit tx: Tx, id: Str) {
  upload = state.uploads.get(id) else panic("a row that's due is there")
  state.uploads.put(id, Upload { ..upload, compare_at: none })
  Comparisons {}.add(edit tx, upload.file.sha256, id)
}

fn share(job: jobs.Job<Text>) {
  file = database.state().uploads.get(job.value)?.file else return
  candidates = settled_files(database.state(), file.sha256).filter(other => other != file)

  // This does the same work as if someone had the file, for a client who is watching the clock.
  if candidates.is_empty() {
    _ = comparison.compare(file, file) catch Unreadable(_) { none }
  }

  var tried = Set<Inode>(), disk_error: error.Error? = none
  for candidate in candidates {
    is_shared = {
      is_new = disk.inode_of(candidate) is some(inode) and tried.add(inode)
      is_new and comparison.compare(file, candidate) is some(pair) and disk.share(pair)
    } catch Unreadable(failure) {
      if failure.is_disk_error { disk_error = failure.cause }
      false
    }

    if is_shared { return }

    // If it has been deleted meanwhile, another link to the same copy may still do.
    if not database.state().is_in_use(candidate.id) { fail jobs.again_in(1s) }
  }

  // That may pass, so the job tries again. In case it doesn't, later uploads may share this one.
  if disk_error is some(cause) {
    database.change(rules.no_caller(), (state, tx) => settle(edit state, edit tx, job.value, ()))
    fail cause
  }
}

fn settled_files(state: State, sha256: Str) -> List<StoredFile> {
  state.uploads.all_with_key(it => it.settled_sha256, sha256).values().map(upload => upload.file)
}

fn settle(edit state: State, edit _tx: Tx, id: Text, _shared: ()) {
  // It changes no claim, and the upload keeps its file.
  claim identical(state, State { ..old state, uploads: state.uploads })
  claim state.uploads.differs_only_at((old state).uploads, id)
  claim state.uploads.row(id)?.file == (old state).uploads.row(id)?.file

  upload = state.uploads.get(id) else return  // It has been deleted meanwhile.
  state.uploads.put(id, Upload { ..upload, is_settled: true })
}
