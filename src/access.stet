// Who is asking, and which files they may see. A viewer sees their own collection and the public
// one. No lookup here reaches any other, so no reply can depend on another client's files.
import error
import server/http
import server/saved_state { Tx }
import ./disk { StoredFile }
import ./state { Entry, State, operator_role, public_collection }
import ./survey { Survey }

// `collection` is the one that the viewer may change. Each function that makes a Viewer takes a
// value that only signing in gives, so a route can't make one for somebody else.
pub check Viewer { pub readonly collection: Text }

pub fn tester(state: State, caller: http.SignedIn<Text>) -> Viewer {
  claim if succeeds { state.keys.row(caller.id)?.client == result.collection }

  holder_of(state, caller.id)
}

// The same, in a change.
pub fn tester_in(state: State, tx: Tx) -> Viewer {
  claim if succeeds { state.keys.row(tx.user_id)?.client == result.collection }

  holder_of(state, tx.user_id)
}

// The viewer for a tester's key. An operator has no key, and so can't read clients' files.
fn holder_of(state: State, key_id: Str) -> Viewer {
  claim succeeds == (state.keys.row(key_id) is not none)
  claim if succeeds { state.keys.row(key_id)?.client == result.collection }

  key = state.keys.get(key_id) else fail error.forbidden(code: "testers_only")
  Viewer { collection: key.client }
}

pub fn publisher(_: http.Staff<Text>) -> Viewer { Viewer { collection: public_collection } }

// The viewer that a change is made for, where that may be either of those.
pub fn writer(state: State, tx: Tx) -> Viewer {
  if tx.role >= operator_role { return Viewer { collection: public_collection } }
  tester_in(state, tx)
}

pub fn Viewer.entry(self, state: State, name: Str) -> Entry {
  claim succeeds == (state.entries.row((@collection, name)) is not none)
  claim if succeeds { state.entries.row((@collection, name)) == result }

  error.found(state.entries.get((@collection, name)))
}

pub fn Viewer.entry_with_checksum(self, state: State, sha256: Str, size: Size) -> Entry? {
  // Whether a declared file is found depends on these two collections alone.
  claim (result is not none)
    == (holds(state, @collection, sha256, size) or holds(state, public_collection, sha256, size))

  find_in(state, @collection, sha256, size) else find_in(state, public_collection, sha256, size)
}

fn find_in(state: State, collection: Str, sha256: Str, size: Size) -> Entry? {
  rows = state.entries.all_with_key(it => it.checksum_in_collection, (collection, sha256, size))
  rows.values().first()
}

spec fn holds(state: State, collection: Text, sha256: Text, size: Size) -> Bool {
  state.entries.count_by(it => it.checksum_in_collection, (collection, sha256, size)) > 0
}

pub fn Viewer.uploads_similar_to(self, state: State, target: Survey) -> List<Text> {
  var similar = Set<Text>()
  for collection in [@collection, public_collection] {
    for row in state.entries.all().under(collection) {
      upload = row.value().upload
      is_similar = state.surveys.read(upload, survey => target.is_similar_to(survey))
        else panic("an entry's upload has a survey")
      if is_similar { similar.add(upload) }
    }
  }

  similar.keys()
}

pub fn Viewer.survey(self, state: State, upload: Str) -> Survey? {
  if state.is_visible(@collection, upload) { state.surveys.get(upload) } else { none }
}

// The stored file that has an upload's bytes just now, or none if the viewer may not see them.
pub fn Viewer.stored_file(self, state: State, upload: Str) -> StoredFile? {
  claim result
    == if state.lists(@collection, upload) or state.lists(public_collection, upload) {
      state.uploads.row(upload)?.file
    } else {
      none
    }

  if state.is_visible(@collection, upload) { state.uploads.get(upload)?.file } else { none }
}
