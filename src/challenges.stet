// The routes on which a tester asks to skip an upload, and answers the challenge.
import codec
import error
import json { Json }
import sha256 { Sha256 }
import tasks
import server/http { Created, Reply, Request, Response, SignedIn }
import server/jobs
import server/saved_state { Tx }
import server/verbs { Verbs }
import ./access { Viewer }
import ./answers
import ./byte_ranges { ByteRange, covers }
import ./catalog { EntryReply }
import ./declarations { Declaration, Sha256Hex }
import ./disk { Unreadable }
import ./ids
import ./preconditions
import ./quota
import ./spot_check { SpotCheck, Surveyed }
import ./state { Challenge, ChallengeKey, Entry, State, database }
import ./storage
import ./survey { block_bytes, page_bytes }

const time_to_answer = 5m
const max_open_per_key = 100

// Past this, a file has to be uploaded. It leaves room for one similar file of the largest size.
const max_blocks_to_search = (12 << 30) / block_bytes

// `max_blocks_to_search` limits the work of asking. These are far above it, so that neither the
// clock nor the machine's load decides the reply. A request gets 40 times `cpu` in all.
const ask_options = http.Options { time_limit: 2h, cpu: 60s }

pub fn add_routes(edit router: http.Router<Text>) {
  router.with(ask_options, group => group.write("POST /challenges", ask))
  router.write("POST /challenges/:id/answer", answer)
  router.background(
    () => jobs.when_due(database, state => state.challenges.times(it => it.expires), expire)
  )
}

data Questions { id: Text, ranges: List<ByteRange>, expires_at: Moment }

type NextStep = upload | answer(Questions)
NextStep is Json { tag = :member("next") }

fn must_upload() -> Response { http.json_of(200, NextStep.upload) }

// A file was deleted or replaced while it was being read. A handler can't fail with this.
data FileRemoved {}

fn ask(caller: SignedIn<Text>, request: Request, declared: Declaration) -> Response {
  loop {
    return ask_once(caller, request, declared) catch failure {
      match failure {
        FileRemoved(_) => continue
        Unreadable(bytes) => {
          Log.line("couldn't make a challenge: {bytes.cause.detail()}")
          must_upload()
        }
        error.Error(other) => fail other
      }
    }
  }
}

fn ask_once(caller: SignedIn<Text>, request: Request, declared: Declaration) -> Response {
  // The answer is worked out from the declared file, at the ranges that were chosen for it.
  claim before right_answer(_, upload, _, asked) {
    last source_for(_, _, declared) returned some(found)
      and found.upload == upload
      and choose_ranges(_, found, _) returned some(asked)
  }

  viewer = access.tester(database.state(), caller)
  source = source_for(database.state(), viewer, declared) else return must_upload()
  ranges = choose_ranges(viewer, source, request) else return must_upload()

  id = ids.random()
  expected = right_answer(viewer, source.upload, id, ranges)
  database.write(request, caller, (state, tx) => {
    expires_at = tx.now + time_to_answer
    challenge = Challenge {
      name: declared.name,
      sha256: source.sha256,
      size: source.size,
      answer: expected,
      expires_at,
    }

    open(edit state, (tx.user_id, id), challenge)
    Created(NextStep.answer(Questions { id, ranges, expires_at })).respond()
  })
}

// The entry whose bytes a challenge would ask for, or none if the file has to be uploaded.
pub fn source_for(state: State, viewer: Viewer, declared: Declaration) -> Entry? {
  quota.require_room(state, viewer, declared.name, declared.size)
  viewer.source_of_skip(state, declared.name, declared.checksum(), declared.size)
}

pub fn open(edit state: State, key: ChallengeKey, challenge: Challenge) {
  (asker, _) = key
  if state.challenges.count_under(asker) >= max_open_per_key {
    fail error.new(429, code: "too_many_challenges")
  }

  state.challenges.insert(key, challenge)
}

// Only the files that the viewer sees count as similar. A range that was chosen because of another
// client's file would reveal it.
fn choose_ranges(viewer: Viewer, source: Entry, request: Request) -> List<ByteRange>? {
  claim before ranges_apart_from(_, target, similar) {
    target.upload == source.upload
      and Viewer.uploads_similar_to(viewer, _, target.survey) returned similar
  }

  claim if succeeds and result is some(ranges) { ranges_apart_from(_, _, _) returned some(ranges) }

  target = surveyed(viewer, source.upload) else fail FileRemoved {}
  similar = database.read(request, state => viewer.uploads_similar_to(state, target.survey))
  if not is_within_limit(viewer, target, similar) { return none }

  ranges_apart_from(viewer, target, similar)
}

fn is_within_limit(viewer: Viewer, target: Surveyed, similar: [Text]) -> Bool {
  var blocks = 0
  for id in similar {
    rival = surveyed(viewer, id) else continue  // It has been deleted meanwhile.
    blocks += spot_check.search_cost(target, rival, (upload, range) => read(viewer, upload, range))
    if blocks > max_blocks_to_search { return false }
    let_others_run()
  }

  true
}

fn ranges_apart_from(viewer: Viewer, target: Surveyed, similar: [Text]) -> List<ByteRange>? {
  claim if succeeds and result is not none {
    every id in similar { surveyed(viewer, id) returned _ }
  }

  // Someone who knows only the padding lacks a page that's asked for.
  claim if succeeds and result is some(ranges) {
    any at in 0..target.survey.size {
      target.survey.is_content(at / page_bytes) and covers(ranges, at)
    }
  }

  // Someone who has only a similar file lacks a byte that's asked for.
  claim if succeeds and result is some(ranges) {
    every surveyed(_, _) returned found {
      every ours: List<u8>, theirs: List<u8> {
        if found is some(rival)
            and spot_check.could_be(target, ours, rival, theirs)
            and not ours.is_prefix_of(theirs) {
          any at in 0..ours.size { theirs.get(at) != ours[at] and covers(ranges, at) }
        }
      }
    }
  }

  // That byte isn't in padding, which they could guess, unless their file has all of the content.
  claim if succeeds and result is some(ranges) {
    every surveyed(_, _) returned found {
      every ours: List<u8>, theirs: List<u8> {
        if found is some(rival)
            and spot_check.could_be(target, ours, rival, theirs)
            and spot_check.lacks_content(target.survey, ours, theirs) {
          any at in 0..ours.size {
            theirs.get(at) != ours[at]
              and target.survey.is_content(at / page_bytes)
              and covers(ranges, at)
          }
        }
      }
    }
  }

  var spots = try SpotCheck.of(target)
  for id in similar {
    invariant every surveyed(_, _) returned found {
      every ours: List<u8>, theirs: List<u8> {
        if found is some(rival)
            and spot_check.could_be(target, ours, rival, theirs)
            and not ours.is_prefix_of(theirs) {
          any page in spots.pages { spot_check.differs_in(ours, theirs, page) }
        }
      }
    }

    invariant every surveyed(_, _) returned found {
      every ours: List<u8>, theirs: List<u8> {
        if found is some(rival)
            and spot_check.could_be(target, ours, rival, theirs)
            and spot_check.lacks_content(target.survey, ours, theirs) {
          any page in spots.pages {
            target.survey.is_content(page) and spot_check.differs_in(ours, theirs, page)
          }
        }
      }
    }

    rival = surveyed(viewer, id) else continue  // It has been deleted meanwhile.
    spots.tell_apart(rival, (upload, range) => read(viewer, upload, range))
    let_others_run()
  }

  spots.ranges()
}

// The answer begins with the challenge's random id, so no answer is of use for another challenge.
fn right_answer(viewer: Viewer, upload: Str, id: Str, ranges: [ByteRange]) -> Text {
  claim every contents: List<u8> {
    if succeeds and was_read_from(upload, contents) and bytes_in(contents, ranges).size < 1 << 59 {
      codec.hex_decoded(result) == some(sha256.sha256_of(id.bytes + bytes_in(contents, ranges)))
    }
  }

  var hash = Sha256.new()
  hash.add(id)
  for done, range in ranges {
    invariant every contents: List<u8> {
      if was_read_from(upload, contents) and bytes_in(contents, ranges[..done]).size < 1 << 59 {
        hash.has_input(id.bytes + bytes_in(contents, ranges[..done]))
      }
    }

    hash.add(read(viewer, upload, range))
  }

  codec.hex(hash.digest())
}

spec fn bytes_in(contents: [u8], ranges: [ByteRange]) -> [u8] {
  ranges.flat_map(range => part_of(contents, range))
}

spec fn part_of(contents: [u8], range: ByteRange) -> [u8] {
  contents[min(range.offset, contents.size)..min(range.offset + range.length, contents.size)]
}

spec fn was_read_from(upload: Text, contents: [u8]) -> Bool {
  every read(_, from, range) returned bytes {
    if from == upload { bytes == part_of(contents, range) }
  }
}

fn surveyed(viewer: Viewer, upload: Str) -> Surveyed? {
  // No file that the viewer still sees is passed over, or taken for another.
  claim last Viewer.survey(viewer, _, upload) returned found and identical(result?.survey, found)
  claim if result is some(file) { file.upload == upload }

  Surveyed { upload, survey: try viewer.survey(database.state(), upload) }
}

fn read(viewer: Viewer, upload: Str, range: ByteRange) -> List<u8> {
  let_others_run()
  storage.read(viewer, upload, range) else fail FileRemoved {}
}

fn let_others_run() {
  if not tasks.yield_now() { fail error.unavailable("making the challenge took too long") }
}

data Answer is Json { sha256: Sha256Hex }

// This makes a change and not a write, which would be undone by a refusal.
fn answer(caller: SignedIn<Text>, request: Request, id: Str, given: Answer) -> Created<EntryReply> {
  preconditions.require_none(request)
  verdict = database.change(caller, (state, tx) => {
    viewer = access.tester_in(state, tx)
    answers.judge(edit state, viewer, (tx.user_id, id), given.sha256.lower_ascii(), tx.now)
  })

  match verdict {
    :granted(entry) => Created(entry)
    :no_challenge => fail error.not_found()
    :wrong => fail error.forbidden(code: "wrong_answer")
    :file_gone =>
      fail error.conflict("the file has been removed or damaged, so upload it", code: "file_gone")
    :over_quota => fail quota.exceeded()
  }
}

fn expire(edit state: State, edit _tx: Tx, key: ChallengeKey) { state.challenges.remove(key) }
