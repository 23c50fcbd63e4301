// The routes on which a tester asks to skip an upload, and answers the challenge.
import codec
import error
import json { Json }
import sha256 { Sha256 }
import tasks
import server/http { Created, Reply, Request, Response, SignedIn }
import server/jobs
import server/saved_state { Tx }
import server/verbs { Verbs }
import ./access { Viewer }
import ./answers
import ./byte_ranges { ByteRange }
import ./catalog { EntryReply }
import ./ids
import ./quota
import ./spot_check { SpotCheck, Surveyed }
import ./state { Challenge, ChallengeKey, Entry, FileName, State, database }
import ./storage

const time_to_answer = 5m
const max_open_per_key = 100

pub fn add_routes(edit router: http.Router<Text>) {
  // Asking reads a little of each similar file, and there may be thousands.
  router.with(http.Options { time_limit: 2m }, group => group.write("POST /challenges", ask))
  router.write("POST /challenges/:id/answer", answer)
  router.background(
    () => jobs.when_due(database, state => state.challenges.times(it => it.expires), expire)
  )
}

pub type Sha256Hex = Text
  where it.size == 64 and it.bytes.all(digit => digit.to_digit(16) is not none),
    "must be 64 hex digits"

pub data Declaration is Json { name: FileName, sha256: Sha256Hex, size: Size }
data Questions { id: Text, ranges: List<ByteRange>, expires_at: Moment }

type NextStep = upload | answer(Questions)
NextStep is Json { tag = :member("next") }

fn must_upload() -> Response { http.json_of(200, NextStep.upload) }

fn ask(caller: SignedIn<Text>, request: Request, declared: Declaration) -> Response {
  viewer = access.tester(database.state(), caller)
  source = source_for(database.state(), viewer, declared) else return must_upload()
  ranges = choose_ranges(viewer, source, request) else return must_upload()

  id = ids.random()
  expected = right_answer(viewer, source.upload, id, ranges)
  database.write(request, caller, (state, tx) => {
    expires_at = tx.now + time_to_answer
    challenge = Challenge {
      name: declared.name,
      upload: source.upload,
      answer: expected,
      expires_at,
    }

    open(edit state, (tx.user_id, id), challenge)
    Created(NextStep.answer(Questions { id, ranges, expires_at })).respond()
  })
}

// The entry whose bytes a challenge would ask for, or none if the file has to be uploaded.
pub fn source_for(state: State, viewer: Viewer, declared: Declaration) -> Entry? {
  quota.require_room(state, viewer, declared.name, declared.size)
  viewer.entry_with_checksum(state, declared.sha256.lower_ascii(), declared.size)
}

pub fn open(edit state: State, key: ChallengeKey, challenge: Challenge) {
  (asker, _) = key
  if state.challenges.count_under(asker) >= max_open_per_key {
    fail error.new(429, code: "too_many_challenges")
  }

  state.challenges.insert(key, challenge)
}

// Only the files that the viewer sees count as similar. A range that was chosen because of another
// client's file would reveal it.
fn choose_ranges(viewer: Viewer, source: Entry, request: Request) -> List<ByteRange>? {
  target = surveyed(viewer, source.upload) else fail file_gone()
  similar = database.read(request, state => viewer.uploads_similar_to(state, target.survey))
  var spots = try SpotCheck.of(target)
  for id in similar {
    rival = surveyed(viewer, id) else continue  // It has been deleted meanwhile.
    spots.tell_apart(rival, (upload, range) => read(viewer, upload, range))
    let_others_run()
  }

  spots.ranges()
}

// The answer begins with the challenge's random id, so no answer is of use for another challenge.
fn right_answer(viewer: Viewer, upload: Str, id: Str, ranges: [ByteRange]) -> Text {
  var hash = Sha256.new()
  hash.add(id)
  for range in ranges { hash.add(read(viewer, upload, range)) }
  codec.hex(hash.digest())
}

fn surveyed(viewer: Viewer, upload: Str) -> Surveyed? {
  Surveyed { upload, survey: try viewer.survey(database.state(), upload) }
}

fn read(viewer: Viewer, upload: Str, range: ByteRange) -> List<u8> {
  let_others_run()
  storage.read(viewer, upload, range) else fail file_gone()
}

fn let_others_run() {
  if not tasks.yield_now() { fail error.unavailable("making the challenge took too long") }
}

fn file_gone() -> error.Error {
  error.conflict("a file has been removed, so ask again", code: "file_gone")
}

data Answer is Json { sha256: Sha256Hex }

// This makes a change and not a write, which would be undone by a refusal.
fn answer(caller: SignedIn<Text>, id: Str, given: Answer) -> Created<EntryReply> {
  verdict = database.change(caller, (state, tx) => {
    viewer = access.tester_in(state, tx)
    answers.judge(edit state, viewer, (tx.user_id, id), given.sha256.lower_ascii(), tx.now)
  })

  match verdict {
    :granted(entry) => Created(entry)
    :no_challenge => fail error.not_found()
    :wrong => fail error.forbidden(code: "wrong_answer")
    :file_gone => fail file_gone()
    :over_quota => fail quota.exceeded()
  }
}

fn expire(edit state: State, edit _tx: Tx, key: ChallengeKey) { state.challenges.remove(key) }
