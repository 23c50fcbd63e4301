// Proves that what a tester is told doesn't depend on other clients' files. Nothing calls this.
//
// Each function takes any two states that look alike to the tester, and makes in both the calls
// that one route makes. They have the same outcome, even if that's a refusal. Add one for each new
// route. That a handler sends just that outcome is left to privacy.tests, and so is paging.
import server/saved_state { Tx }
import ./access { Viewer }
import ./answers
import ./catalog
import ./challenges
import ./damage
import ./declarations { Declaration }
import ./disk { StoredFile }
import ./full_uploads
import ./quota
import ./state { Challenge, Entry, FileName, State, public_collection }
import ./survey { Survey }
import ./unfinished

// All that a tester's replies may depend on. The states may differ in anything else, such as other
// clients' files and uploads, the damage that they've found, which stored file has an upload's
// bytes, and who else has a claim on it.
spec fn look_alike(a: State, b: State, client: Text) -> Bool {
  a.clients.row(client) == b.clients.row(client)
    and have_same_entries(a, b, client)
    and have_same_entries(a, b, public_collection)
    and have_same_damage(a, b, client)
    and have_same_unfinished(a, b, client)
    and every upload: Text {
      if a.shows(client, upload) { describe_alike(a, b, upload) }
    }
}

spec fn have_same_entries(a: State, b: State, collection: Text) -> Bool {
  every name: Text {
    a.entries.row((collection, name)) == b.entries.row((collection, name))
  }
}

spec fn have_same_damage(a: State, b: State, client: Text) -> Bool {
  every sha256: Text, size: Int {
    identical(a.damage.row((client, sha256, size)), b.damage.row((client, sha256, size)))
  }
}

spec fn describe_alike(a: State, b: State, upload: Text) -> Bool {
  identical(a.surveys.row(upload), b.surveys.row(upload))
    and a.uploads.row(upload)?.file.size == b.uploads.row(upload)?.file.size
    and a.uploads.row(upload)?.file.sha256 == b.uploads.row(upload)?.file.sha256
}

spec fn have_same_challenges(a: State, b: State, key_id: Text) -> Bool {
  every id: Text {
    a.challenges.row((key_id, id)) == b.challenges.row((key_id, id))
  }
}

spec fn have_same_unfinished(a: State, b: State, client: Text) -> Bool {
  every id: Text {
    a.unfinished.row((client, id)) == b.unfinished.row((client, id))
  }
}

// This follows from their having the same entries, but a proof can't see inside the store's totals.
spec fn have_same_total(a: State, b: State, client: Text) -> Bool {
  a.entries.sum_by(it => it.bytes_in_collection, client)
    == b.entries.sum_by(it => it.bytes_in_collection, client)
}

type Outcome<T, E> = replied(T) | refused(E)

fn outcome<T, E>(call: fn() -> T fails E) -> Outcome<T, E> {
  :replied(call() catch failure { return :refused(failure) })
}

// GET /files/:name, and the start of a download.
pub fn looking_up(a: State, b: State, viewer: Viewer, name: Str) -> ProofOnly<Bool> fails nothing {
  proved require look_alike(a, b, viewer.collection)
  claim result

  (first, second) = (outcome(() => viewer.entry(a, name)), outcome(() => viewer.entry(b, name)))
  proof_only(identical(first, second))
}

// What a download or a challenge learns of an upload, even one that only another client now has.
pub fn reading(a: State, b: State, viewer: Viewer, upload: Str, target: Survey) -> ProofOnly<Bool>
    fails nothing {
  proved require look_alike(a, b, viewer.collection)
  claim result

  surveys = (viewer.survey(a, upload), viewer.survey(b, upload))
  files = (viewer.stored_file(a, upload), viewer.stored_file(b, upload))
  similar = (viewer.uploads_similar_to(a, target), viewer.uploads_similar_to(b, target))
  proof_only(
    identical(surveys.0, surveys.1)
      and (files.0 is none) == (files.1 is none)
      and similar.0.has(upload) == similar.1.has(upload)
  )
}

// Another client's download, when it meets damage. The state looks just as it did before.
pub fn finding_damage(
  edit state: State,
  finder: Viewer,
  entry: Entry,
  client: Str,
) -> ProofOnly<Bool> fails nothing {
  proved require finder.collection != client
  claim result

  spec before = state
  damage.record(edit state, finder, entry)
  proof_only(look_alike(before, state, client))
}

// GET /usage.
pub fn counting(a: State, b: State, client: Str) -> ProofOnly<Bool> fails nothing {
  proved require look_alike(a, b, client), have_same_total(a, b, client)
  claim result

  count_entries_alike(a, b, client)
  (first, second) = (quota.usage(a, client), quota.usage(b, client))
  proof_only(first == second)
}

// PUT /files/:name, once the bytes are on the disk.
pub fn uploading(
  edit a: State,
  edit b: State,
  tx: Tx,
  name: FileName,
  file: StoredFile,
  survey: Survey,
) -> ProofOnly<Bool> fails nothing {
  proved require a.keys.row(tx.user_id) == b.keys.row(tx.user_id)
  proved require if a.keys.row(tx.user_id) is some(key) {
    look_alike(a, b, key.client) and have_same_total(a, b, key.client)
  }

  claim result

  if outcome(() => access.writer(a, tx)) is :replied(viewer)
      and viewer.collection != public_collection {
    have_room_alike(a, b, viewer, name, file.size)
  }

  first = outcome(() => full_uploads.save_upload(edit a, tx, name, file, survey))
  second = outcome(() => full_uploads.save_upload(edit b, tx, name, file, survey))
  prove (first is :replied(_)) == (second is :replied(_))
  prove if first is :replied(_) { identical(first, second) }
  proof_only(identical(first, second))
}

// DELETE /files/:name.
pub fn deleting(edit a: State, edit b: State, viewer: Viewer, name: Str) -> ProofOnly<Bool>
    fails nothing {
  proved require look_alike(a, b, viewer.collection)
  claim result

  first = outcome(() => catalog.remove(edit a, viewer, name))
  second = outcome(() => catalog.remove(edit b, viewer, name))
  proof_only(identical(first, second) and have_same_entries(a, b, viewer.collection))
}

// POST /challenges, before it reads the file. This has an upload's first check of the quota too.
pub fn declaring(a: State, b: State, viewer: Viewer, declared: Declaration) -> ProofOnly<Bool>
    fails nothing {
  proved require look_alike(a, b, viewer.collection), have_same_total(a, b, viewer.collection)
  claim result

  have_room_alike(a, b, viewer, declared.name, declared.size)
  proof find_alike(a, b, viewer, declared.name, declared.checksum(), declared.size)
  first = outcome(() => challenges.source_for(a, viewer, declared))
  second = outcome(() => challenges.source_for(b, viewer, declared))
  proof_only(identical(first, second))
}

// POST /challenges, after it has.
pub fn opening(
  edit a: State,
  edit b: State,
  key_id: Str,
  id: Str,
  challenge: Challenge,
) -> ProofOnly<Bool> fails nothing {
  proved require have_same_challenges(a, b, key_id)
  claim result

  keys = (a.challenges.keys_in(:under(key_id)), b.challenges.keys_in(:under(key_id)))
  proof same_members_sorted(keys.0, keys.1, (x, y) => x < y)
  first = outcome(() => challenges.open(edit a, (key_id, id), challenge))
  second = outcome(() => challenges.open(edit b, (key_id, id), challenge))
  proof_only(identical(first, second) and have_same_challenges(a, b, key_id))
}

// POST /challenges/:id/answer, with a right answer or a wrong one.
pub fn answering(
  edit a: State,
  edit b: State,
  viewer: Viewer,
  key_id: Str,
  id: Str,
  answer: Str,
  now: Moment,
) -> ProofOnly<Bool> fails nothing {
  proved require look_alike(a, b, viewer.collection), have_same_total(a, b, viewer.collection)
  proved require have_same_challenges(a, b, key_id)
  claim result

  if a.challenges.get((key_id, id)) is some(asked) {
    have_room_alike(a, b, viewer, asked.name, asked.size)
    proof find_alike(a, b, viewer, asked.name, asked.sha256, asked.size)
  }

  first = answers.judge(edit a, viewer, (key_id, id), answer, now)
  second = answers.judge(edit b, viewer, (key_id, id), answer, now)
  prove (first is :no_challenge) == (second is :no_challenge)
  prove (first is :wrong) == (second is :wrong)
  prove (first is :file_gone) == (second is :file_gone)
  prove (first is :over_quota) == (second is :over_quota)
  prove first == second
  proof_only(
    first == second
      and have_same_entries(a, b, viewer.collection)
      and have_same_challenges(a, b, key_id)
  )
}

// POST /uploads.
pub fn beginning(
  edit a: State,
  edit b: State,
  viewer: Viewer,
  declared: Declaration,
  id: Str,
  now: Moment,
  lifetime: Duration,
) -> ProofOnly<Bool> fails nothing {
  proved require look_alike(a, b, viewer.collection), have_same_total(a, b, viewer.collection)
  claim result

  have_room_alike(a, b, viewer, declared.name, declared.size)
  list_uploads_alike(a, b, viewer, now)
  first = outcome(() => unfinished.begin(edit a, viewer, declared, id, now, lifetime))
  second = outcome(() => unfinished.begin(edit b, viewer, declared, id, now, lifetime))
  proof_only(identical(first, second) and have_same_unfinished(a, b, viewer.collection))
}

// GET /uploads/:id, and the checks that a piece or a finish makes before it touches the disk.
pub fn checking(a: State, b: State, viewer: Viewer, id: Str, now: Moment) -> ProofOnly<Bool>
    fails nothing {
  proved require look_alike(a, b, viewer.collection), have_same_total(a, b, viewer.collection)
  claim result

  if a.unfinished.get((viewer.collection, id)) is some(upload) {
    have_room_alike(a, b, viewer, upload.name, upload.size)
  }

  found = (
    outcome(() => unfinished.find(a, viewer, id, now)),
    outcome(() => unfinished.find(b, viewer, id, now)),
  )
  first = outcome(() => unfinished.ready_to_finish(a, viewer, id, now))
  second = outcome(() => unfinished.ready_to_finish(b, viewer, id, now))
  proof_only(identical(found.0, found.1) and identical(first, second))
}

// PUT /uploads/:id, once the piece is on the disk.
pub fn adding(
  edit a: State,
  edit b: State,
  viewer: Viewer,
  id: Str,
  offset: Int,
  length: Size,
  now: Moment,
  lifetime: Duration,
) -> ProofOnly<Bool> fails nothing {
  proved require look_alike(a, b, viewer.collection)
  claim result

  first = outcome(() => unfinished.count_piece(edit a, viewer, id, offset, length, now, lifetime))
  second = outcome(() => unfinished.count_piece(edit b, viewer, id, offset, length, now, lifetime))
  proof_only(identical(first, second) and have_same_unfinished(a, b, viewer.collection))
}

// POST /uploads/:id/finish, once the bytes have been copied.
pub fn finishing(
  edit a: State,
  edit b: State,
  tx: Tx,
  id: Str,
  file: StoredFile,
  survey: Survey,
) -> ProofOnly<Bool> fails nothing {
  proved require a.keys.row(tx.user_id) == b.keys.row(tx.user_id)
  proved require if a.keys.row(tx.user_id) is some(key) {
    look_alike(a, b, key.client) and have_same_total(a, b, key.client)
  }

  claim result

  if outcome(() => access.tester_in(a, tx)) is :replied(viewer)
      and a.unfinished.get((viewer.collection, id)) is some(upload) {
    have_room_alike(a, b, viewer, upload.name, upload.size)
  }

  first = outcome(() => unfinished.finish(edit a, tx, id, file, survey))
  second = outcome(() => unfinished.finish(edit b, tx, id, file, survey))
  proof_only(identical(first, second))
}

// DELETE /uploads/:id.
pub fn dropping(
  edit a: State,
  edit b: State,
  viewer: Viewer,
  id: Str,
  now: Moment,
) -> ProofOnly<Bool> fails nothing {
  proved require look_alike(a, b, viewer.collection)
  claim result

  first = outcome(() => unfinished.drop(edit a, viewer, id, now))
  second = outcome(() => unfinished.drop(edit b, viewer, id, now))
  proof_only(identical(first, second) and have_same_unfinished(a, b, viewer.collection))
}

// The rest are lemmas. Three are ordinary code, or a proof couldn't tell that `keys_in` returns.
fn count_entries_alike(a: State, b: State, client: Str) {
  proved require have_same_entries(a, b, client)
  claim a.entries.count_under(client) == b.entries.count_under(client)

  keys = (a.entries.keys_in(:under(client)), b.entries.keys_in(:under(client)))
  proof same_members_sorted(keys.0, keys.1, (x, y) => x < y)
}

fn have_room_alike(a: State, b: State, viewer: Viewer, name: Str, size: Size) {
  proved require look_alike(a, b, viewer.collection), have_same_total(a, b, viewer.collection)
  claim quota.has_room(a, viewer, name, size) == quota.has_room(b, viewer, name, size)

  count_entries_alike(a, b, viewer.collection)
}

fn list_uploads_alike(a: State, b: State, viewer: Viewer, now: Moment) {
  proved require have_same_unfinished(a, b, viewer.collection)
  claim unfinished.live_uploads(a, viewer, now) == unfinished.live_uploads(b, viewer, now)

  client = viewer.collection
  keys = (a.unfinished.keys_in(:under(client)), b.unfinished.keys_in(:under(client)))
  proof same_members_sorted(keys.0, keys.1, (x, y) => x < y)
}

proof fn find_alike(a: State, b: State, viewer: Viewer, name: Text, sha256: Text, size: Size) {
  require have_same_entries(a, b, viewer.collection), have_same_entries(a, b, public_collection)
  require have_same_damage(a, b, viewer.collection)
  claim viewer.source_of_skip(a, name, sha256, size) == viewer.source_of_skip(b, name, sha256, size)
}
