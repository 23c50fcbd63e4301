// Sharing storage between uploads that have the same bytes. This is the only code that looks across
// clients. It runs as a job, long after the upload, and housekeeping.stet says why.
import tasks
import server/http
import server/jobs
import server/saved_state { Tx }
import ./comparison { Identical }
import ./disk { StoredFile }
import ./state { State, Upload, database }

// Each job holds an upload's id.
data Comparisons {}
Comparisons is jobs.Queue { name = "comparisons" }

// A job's owner is its checksum, and an owner's jobs take turns. Otherwise two uploads that arrive
// together could each settle without seeing the other.
const options = jobs.Options {
  max_concurrent: 2,
  max_concurrent_per_owner: 1,
  try_timeout: 2h,
  limits: tasks.Limits { cpu: :total(10m) },
}

pub fn add_job(edit router: http.Router<Text>) {
  router.background(
    () => jobs.when_due(database, state => state.uploads.times(it => it.comparison), begin)
  )
  router.background(() => Comparisons {}.run(database, :exact, find_identical, settle, options))
}

fn begin(edit state: State, edit tx: Tx, id: Str) {
  upload = state.uploads.get(id) else panic("a row that's due is there")
  state.uploads.put(id, Upload { ..upload, compare_at: none })
  Comparisons {}.add(edit tx, upload.file.sha256, id)
}

fn find_identical(job: jobs.Job<Text>) -> Identical? {
  file = try database.state().uploads.get(job.value)?.file
  candidates = settled_files(database.state(), file.sha256)

  // This does the same work as if someone had the file, for a client who is watching the clock.
  if candidates.is_empty() { _ = comparison.compare(file, file) }

  for candidate in candidates {
    if comparison.compare(file, candidate) is some(found) { return found }
  }

  none
}

fn settled_files(state: State, sha256: Str) -> List<StoredFile> {
  var found = List<StoredFile>()
  for row in state.uploads.all_with_key(it => it.settled_sha256, sha256) {
    found.push_unique(row.value().file)
  }

  found
}

fn settle(edit state: State, edit _tx: Tx, id: Text, found: Identical?) {
  // It changes no claim, and moves an upload only to a file that was compared with its own.
  claim identical(state, State { ..old state, uploads: state.uploads })
  claim state.uploads.differs_only_at((old state).uploads, id)
  claim if (old state).uploads.row(id) is some(before) {
    state.uploads.row(id) is some(after)
      and (after.file == before.file
        or (found is some(pair) and pair.duplicate == before.file and pair.kept == after.file))
  }

  var upload = state.uploads.get(id) else return  // It has been deleted meanwhile.
  if found is some(pair) and pair.duplicate == upload.file {
    // If the other file has been deleted meanwhile, the search starts again.
    if not state.is_in_use(pair.kept.id) { fail jobs.again_in(1s) }
    upload.file = pair.kept
  }

  upload.is_settled = true
  state.uploads.put(id, upload)
}
