// Judging the answer to a challenge.
import sha256
import ./access { Viewer }
import ./catalog { EntryReply }
import ./quota
import ./state { ChallengeKey, Entry, State }

pub type Verdict = granted(EntryReply) | no_challenge | wrong | file_gone | over_quota

// Uses up the challenge, whatever the answer. A refusal is a result and not a failure, since that
// would undo the change and leave the challenge open for another try.
pub fn judge(
  edit state: State,
  viewer: Viewer,
  key: ChallengeKey,
  answer: Str,
  now: Moment,
) -> Verdict fails nothing {
  claim state.challenges.row(key) is none
  claim if result is not :granted(_) {
    identical(state, State { ..old state, challenges: state.challenges })
  }

  claim if result is :granted(_) {
    (old state).challenges.row(key) is some(asked)
      and now < asked.expires_at
      and answer == asked.answer
      and state.entries.row((viewer.collection, asked.name)) is some(entry)
      and (entry.sha256, entry.size) == (asked.sha256, asked.size)
      and (old state).shows(viewer.collection, entry.upload)
      and access.trusts(old state, viewer.collection, entry)
  }

  // The right answer, in time, is refused only for want of a sound file or of room.
  claim if (old state).challenges.row(key) is some(asked)
      and now < asked.expires_at
      and answer == asked.answer {
    if not access.can_skip(old state, viewer.collection, asked.sha256, asked.size) {
      result is :file_gone
    } else if not quota.has_room(old state, viewer, asked.name, asked.size) {
      result is :over_quota
    } else {
      result is :granted(_)
    }
  }

  challenge = state.challenges.get(key) else return :no_challenge
  state.challenges.remove(key)
  if now >= challenge.expires_at { return :no_challenge }
  if not sha256.constant_time_eq(answer, challenge.answer) { return :wrong }

  source = viewer.source_of_skip(state, challenge.name, challenge.sha256, challenge.size)
    else return :file_gone
  entry = Entry { ..source, saved_at: now }
  if not quota.has_room(state, viewer, challenge.name, entry.size) { return :over_quota }

  catalog.put(edit state, viewer, challenge.name, entry)
  :granted(catalog.describe(challenge.name, entry))
}
