// Who is asking, and which files they may see. A viewer sees their own collection and the public
// one. No lookup here reaches any other, so no reply can depend on another client's files.
import error
import server/attachments
import server/http
import ./state { Entry, State, public_collection }
import ./survey { Survey }

// `collection` is the one that the viewer may change.
pub check Viewer { pub readonly collection: Text }

// The viewer for a tester's key. An operator has no key, and so can't read clients' files.
pub fn tester(state: State, user_id: Str) -> Viewer {
  key = state.keys.get(user_id) else fail error.forbidden(code: "testers_only")
  Viewer { collection: key.client }
}

pub fn publisher(_: http.Staff<Text>) -> Viewer { Viewer { collection: public_collection } }

pub fn Viewer.entry(self, state: State, name: Str) -> Entry {
  error.found(state.entries.get((@collection, name)))
}

fn Viewer.visible_collections(self) -> List<Text> { [@collection, public_collection] }

pub fn Viewer.entry_with_checksum(self, state: State, sha256: Str, size: Size) -> Entry? {
  for collection in @visible_collections() {
    rows = state.entries.all_with_key(it => it.checksum_in_collection, (collection, sha256, size))
    if rows.limit(1).values() is [entry] { return entry }
  }

  none
}

pub fn Viewer.uploads_similar_to(self, state: State, target: Survey) -> List<Text> {
  var similar = Set<Text>()
  for collection in @visible_collections() {
    for row in state.entries.all().under(collection) {
      upload = row.value().upload
      is_similar = state.surveys.read(upload, survey => target.is_similar_to(survey))
        else panic("an entry's upload has a survey")
      if is_similar { similar.add(upload) }
    }
  }

  similar.keys()
}

pub fn Viewer.survey(self, state: State, upload: Str) -> Survey? {
  if state.is_visible(@collection, upload) { state.surveys.get(upload) } else { none }
}

// The stored file that has an upload's bytes just now, or none if the viewer may not see them.
pub fn Viewer.stored_file(self, state: State, upload: Str) -> attachments.File? {
  if state.is_visible(@collection, upload) { state.uploads.get(upload)?.file } else { none }
}
