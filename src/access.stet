// Who is asking, and which files they may see. A viewer sees their own collection and the public
// one. No lookup here reaches any other, so no reply can depend on another client's files.
import error
import server/http
import server/saved_state { Tx }
import ./disk { StoredFile }
import ./state { Entry, State, operator_role, public_collection }
import ./survey { Survey }

// `collection` is the one that the viewer may change. Each function that makes a Viewer takes a
// value that only signing in gives, so a route can't make one for somebody else.
pub check Viewer { pub readonly collection: Text }

pub fn tester(state: State, caller: http.SignedIn<Text>) -> Viewer {
  claim if succeeds { state.keys.row(caller.id)?.client == result.collection }

  holder_of(state, caller.id)
}

// The same, in a change.
pub fn tester_in(state: State, tx: Tx) -> Viewer {
  claim if succeeds { state.keys.row(tx.user_id)?.client == result.collection }

  holder_of(state, tx.user_id)
}

// The viewer for a tester's key. An operator has no key, and so can't read clients' files.
fn holder_of(state: State, key_id: Str) -> Viewer {
  claim succeeds == (state.keys.row(key_id) is not none)
  claim if succeeds { state.keys.row(key_id)?.client == result.collection }

  key = state.keys.get(key_id) else fail error.forbidden(code: "testers_only")
  Viewer { collection: key.client }
}

pub fn publisher(_: http.Staff<Text>) -> Viewer { Viewer { collection: public_collection } }

// The viewer that a change is made for, where that may be either of those.
pub fn writer(state: State, tx: Tx) -> Viewer {
  if tx.role >= operator_role { return Viewer { collection: public_collection } }
  tester_in(state, tx)
}

pub fn Viewer.entry(self, state: State, name: Str) -> Entry {
  claim succeeds == (state.entries.row((@collection, name)) is not none)
  claim if succeeds { state.entries.row((@collection, name)) == result }

  error.found(state.entries.get((@collection, name)))
}

// The entry that the viewer would skip onto, to have that file under that name.
pub fn Viewer.source_of_skip(self, state: State, name: Str, sha256: Str, size: Size) -> Entry? {
  // Whether a declared file is found depends on these two collections and the client's own record
  // of damage alone.
  claim (result is not none) == can_skip(state, @collection, sha256, size)
  claim if result is some(entry) {
    entry.sha256 == sha256
      and entry.size == size
      and state.shows(@collection, entry.upload)
      and trusts(state, @collection, entry)
  }

  claim if is_source(state, @collection, (@collection, name), sha256, size) {
    result == state.entries.row((@collection, name))
  }

  avoided = try @uploads_to_avoid(state, sha256, size)
  if state.entries.get((@collection, name)) is some(own)
      and (own.sha256, own.size) == (sha256, size)
      and not avoided.has(own.upload) {
    return own
  }

  find_in(state, @collection, sha256, size, avoided)
    else find_in(state, public_collection, sha256, size, avoided)
}

// What the client's record of damage allows: a skip of this file onto any upload but these. Returns
// none if it allows no skip at all.
fn Viewer.uploads_to_avoid(self, state: State, sha256: Str, size: Size) -> Set<Text>? {
  damage = state.damage.get((@collection, sha256, size)) else return Set<Text>()
  if damage.is_uploaded_again { damage.suspects } else { none }
}

fn find_in(state: State, collection: Str, sha256: Str, size: Size, avoided: Set<Text>) -> Entry? {
  claim if result is none {
    every name: Text {
      not is_match(state, (collection, name), sha256, size, avoided)
    }
  }

  // Of several, it's the first by name.
  claim if result is some(entry) {
    any name: Text {
      state.entries.row((collection, name)) == entry
        and is_match(state, (collection, name), sha256, size, avoided)
        and every other: Text {
          if is_match(state, (collection, other), sha256, size, avoided) { name <= other }
        }
    }
  }

  rows = state.entries.all_with_key(it => it.checksum_in_collection, (collection, sha256, size))
  for key in rows.keys() {
    entry = state.entries.get(key) else panic("a row that an index finds is there")
    if not avoided.has(entry.upload) { return entry }
  }

  none
}

spec fn is_match(
  state: State,
  key: (Text, Text),
  sha256: Text,
  size: Size,
  avoided: Set<Text>,
) -> Bool {
  state.entries.row(key) is some(entry)
    and (entry.sha256, entry.size) == (sha256, size)
    and not avoided.has(entry.upload)
}

// Whether the client or the public collection has such a file, which the client may skip onto.
pub spec fn can_skip(state: State, client: Text, sha256: Text, size: Size) -> Bool {
  any name: Text {
    is_source(state, client, (client, name), sha256, size)
      or is_source(state, client, (public_collection, name), sha256, size)
  }
}

spec fn is_source(state: State, client: Text, key: (Text, Text), sha256: Text, size: Size) -> Bool {
  state.entries.row(key) is some(entry)
    and entry.sha256 == sha256
    and entry.size == size
    and trusts(state, client, entry)
}

// Whether no damage that the client's downloads have met stands against the entry.
pub spec fn trusts(state: State, client: Text, entry: Entry) -> Bool {
  if state.damage.row((client, entry.sha256, entry.size)) is some(damage) {
    damage.is_uploaded_again and not damage.suspects.has(entry.upload)
  } else {
    true
  }
}

pub fn Viewer.uploads_similar_to(self, state: State, target: Survey) -> List<Text> {
  claim every upload: Text {
    result.has(upload) == (state.shows(@collection, upload) and is_similar(state, upload, target))
  }

  var similar = Set<Text>()
  add_similar(edit similar, state, @collection, target)
  add_similar(edit similar, state, public_collection, target)
  similar.keys()
}

fn add_similar(edit similar: Set<Text>, state: State, collection: Str, target: Survey) {
  claim every upload: Text {
    similar.has(upload)
      == ((old similar).has(upload)
        or (state.lists(collection, upload) and is_similar(state, upload, target)))
  }

  for row in state.entries.all().under(collection) {
    invariant every upload in old similar { similar.has(upload) }
    invariant every upload in similar {
      (old similar).has(upload)
        or (state.lists(collection, upload) and is_similar(state, upload, target))
    }

    invariant every name: Text {
      if state.entries.row((collection, name)) is some(entry)
          and is_similar(state, entry.upload, target) {
        similar.has(entry.upload) or _rest.rows_left().has((collection, name))
      }
    }

    upload = row.value().upload
    is_wanted = state.surveys.read(upload, survey => target.is_similar_to(survey))
      else panic("an entry's upload has a survey")
    if is_wanted { similar.add(upload) }
  }
}

pub spec fn is_similar(state: State, upload: Text, target: Survey) -> Bool {
  state.surveys.row(upload) is some(survey) and target.is_similar_to(survey)
}

pub fn Viewer.survey(self, state: State, upload: Str) -> Survey? {
  claim identical(
    result,
    if state.shows(@collection, upload) { state.surveys.row(upload) } else { none },
  )

  if state.is_visible(@collection, upload) { state.surveys.get(upload) } else { none }
}

// The stored file that has an upload's bytes, or none if the viewer may not see them.
pub fn Viewer.stored_file(self, state: State, upload: Str) -> StoredFile? {
  claim result
    == if state.shows(@collection, upload) { state.uploads.row(upload)?.file } else { none }

  if state.is_visible(@collection, upload) { state.uploads.get(upload)?.file } else { none }
}
