// Who is asking, and which files they may see. A viewer sees their own collection and the public
// one. No lookup here reaches any other, so no reply can depend on another client's files.
import error
import server/attachments
import server/http
import ./state { Entry, State, public_collection }

// `collection` is the one that the viewer may change.
pub check Viewer { pub readonly collection: Text }

// The viewer for a tester's key. An operator has no key, and so can't read clients' files.
pub fn tester(state: State, user_id: Str) -> Viewer {
  key = state.keys.get(user_id) else fail error.forbidden(code: "testers_only")
  Viewer { collection: key.client }
}

pub fn publisher(_: http.Staff<Text>) -> Viewer { Viewer { collection: public_collection } }

pub fn Viewer.entry(self, state: State, name: Str) -> Entry {
  error.found(state.entries.get((@collection, name)))
}

// The stored file that has an upload's bytes just now, or none if the viewer may not see them.
pub fn Viewer.stored_file(self, state: State, upload: Str) -> attachments.File? {
  if state.is_visible(@collection, upload) { state.uploads.get(upload)?.file } else { none }
}
