// Sharing storage between uploads that have the same bytes. This is the only code that looks across
// clients. It runs as a job, long after the upload, and housekeeping.stet says why.
import error
import tasks
import server/http
import server/jobs
import server/rules
import server/saved_state { Tx }
import ./comparison
import ./disk { Inode, StoredFile, Unreadable }
import ./state { State, Upload, database }

// Each job holds an upload's id.
data Comparisons {}
Comparisons is jobs.Queue { name = "comparisons" }

// A job's owner is its checksum, and an owner's jobs take turns. Otherwise two uploads that arrive
// together could each settle without seeing the other.
const options = jobs.Options {
  max_concurrent: 2,
  max_concurrent_per_owner: 1,
  try_timeout: 2h,
  limits: tasks.Limits { cpu: :total(10m) },
}

pub fn add_job(edit router: http.Router<Text>) {
  router.background(
    () => jobs.when_due(database, state => state.uploads.times(it => it.comparison), begin)
  )
  router.background(
    () => Comparisons {}.run(
      database,
      :exact,
      job => look_for_identical(job.value),
      (state, _, id, _) => settle(edit state, id),
      options,
    )
  )
}

fn begin(edit state: State, edit tx: Tx, id: Str) {
  upload = state.uploads.get(id) else panic("a row that's due is there")
  state.uploads.put(id, Upload { ..upload, compare_at: none })
  Comparisons {}.add(edit tx, upload.file.sha256, id)
}

// Links the upload to an identical file, if there is one. If this fails, the job tries again.
fn look_for_identical(id: Str) {
  file = database.state().uploads.get(id)?.file else return
  candidates = settled_files(database.state(), file.sha256).filter(other => other != file)
  if candidates.is_empty() { return compare_as_decoy(file) }

  match link_to_first_match(file, candidates) {
    :linked | :no_match => {}

    // Another link to the deleted candidate's copy may still do.
    :candidate_deleted => fail jobs.again_in(1s)

    // The error may pass. In case it doesn't, this lets later uploads share this one meanwhile.
    :disk_error(cause) => {
      database.change(rules.no_caller(), (state, _) => settle(edit state, id))
      fail cause
    }
  }
}

// This does the same work as if someone had the file, for a client who is watching the clock.
fn compare_as_decoy(file: StoredFile) {
  _ = comparison.compare(file, file) catch Unreadable(_) { none }
}

type Search = linked | no_match | candidate_deleted | disk_error(error.Error)

// Candidates that are links to one copy are compared only once.
fn link_to_first_match(file: StoredFile, candidates: [StoredFile]) -> Search {
  var tried = Set<Inode>(), outcome = Search.no_match
  for candidate in candidates {
    is_linked = {
      is_new = disk.inode_of(candidate) is some(inode) and tried.add(inode)
      is_new and comparison.compare(file, candidate) is some(pair) and disk.share(pair)
    } catch Unreadable(failure) {
      if failure.is_disk_error { outcome = :disk_error(failure.cause) }
      false
    }

    if is_linked { return :linked }
    if not database.state().is_in_use(candidate.id) { return :candidate_deleted }
  }

  outcome
}

fn settled_files(state: State, sha256: Str) -> List<StoredFile> {
  state.uploads.all_with_key(it => it.settled_sha256, sha256).values().map(upload => upload.file)
}

fn settle(edit state: State, id: Text) {
  // It changes no claim, and the upload keeps its file.
  claim identical(state, State { ..old state, uploads: state.uploads })
  claim state.uploads.differs_only_at((old state).uploads, id)
  claim state.uploads.row(id)?.file == (old state).uploads.row(id)?.file

  upload = state.uploads.get(id) else return  // It has been deleted meanwhile.
  state.uploads.put(id, Upload { ..upload, is_settled: true })
}
