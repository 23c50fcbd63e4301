// Judging the answer to a challenge.
import sha256
import ./access { Viewer }
import ./catalog { EntryReply }
import ./quota
import ./state { ChallengeKey, Entry, State }

pub type Verdict = granted(EntryReply) | no_challenge | wrong | file_gone | over_quota

// Uses up the challenge, whatever the answer. A refusal is a result and not a failure, since that
// would undo the change and leave the challenge open for another try.
pub fn judge(
  edit state: State,
  viewer: Viewer,
  key: ChallengeKey,
  answer: Str,
  now: Moment,
) -> Verdict fails nothing {
  claim state.challenges.row(key) is none
  claim if result is not :granted(_) {
    identical(state, State { ..old state, challenges: state.challenges })
  }

  claim if result is :granted(_) {
    (old state).challenges.row(key) is some(asked)
      and now < asked.expires_at
      and answer == asked.answer
      and (old state).is_visible(viewer.collection, asked.upload)
      and state.entries.row((viewer.collection, asked.name))?.upload == asked.upload
  }

  // The right answer, in time, is refused only for want of the file or of room.
  claim if (old state).challenges.row(key) is some(asked)
      and now < asked.expires_at
      and answer == asked.answer {
    result is :granted(_) | :file_gone | :over_quota
  }

  challenge = state.challenges.get(key) else return :no_challenge
  state.challenges.remove(key)
  if now >= challenge.expires_at { return :no_challenge }
  if not sha256.constant_time_eq(answer, challenge.answer) { return :wrong }

  file = viewer.stored_file(state, challenge.upload) else return :file_gone
  entry = Entry(challenge.upload, file, now)
  if not quota.has_room(state, viewer, challenge.name, entry.size) { return :over_quota }

  catalog.put(edit state, viewer, challenge.name, entry)
  :granted(catalog.describe(challenge.name, entry))
}
