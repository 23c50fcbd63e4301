// Judging the answer to a challenge.
import sha256
import ./access { Viewer }
import ./catalog { EntryReply }
import ./quota
import ./state { ChallengeKey, Entry, State }

pub type Verdict = granted(EntryReply) | no_challenge | wrong | file_gone | over_quota

// Uses up the challenge, whatever the answer. A refusal is a result and not a failure, since that
// would undo the change and leave the challenge open for another try.
pub fn judge(
  edit state: State,
  viewer: Viewer,
  key: ChallengeKey,
  answer: Str,
  now: Moment,
) -> Verdict fails nothing {
  challenge = state.challenges.get(key) else return :no_challenge
  state.challenges.remove(key)
  if now >= challenge.expires_at { return :no_challenge }
  if not sha256.constant_time_eq(answer, challenge.answer) { return :wrong }

  file = viewer.stored_file(state, challenge.upload) else return :file_gone
  entry = Entry(challenge.upload, file, now)
  if not quota.has_room(state, viewer, challenge.name, entry.size) { return :over_quota }

  catalog.put(edit state, viewer, challenge.name, entry)
  :granted(catalog.describe(challenge.name, entry))
}
