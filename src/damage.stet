// Recording the damage that a client's downloads have met, so that its skips keep clear of it.
// Each client has a record of its own, even for a stored file that others share.
import ./access { Viewer }
import ./disk { StoredFile }
import ./state { Damage, DamageKey, Entry, State, public_collection }

// Call this when the viewer's download of the entry meets damaged or missing bytes.
//
// Every upload of that file that the viewer sees becomes a suspect. Any of them may share the
// damaged bytes, and which ones do can depend on other clients' files.
pub fn record(edit state: State, viewer: Viewer, entry: Entry) {
  claim identical(state, State { ..old state, damage: state.damage })
  claim state.damage.differs_only_at(
    (old state).damage,
    (viewer.collection, entry.sha256, entry.size),
  )

  claim state.damage.row((viewer.collection, entry.sha256, entry.size)) is some(damage)
    and not damage.is_uploaded_again
    and every upload: Text {
      damage.suspects.has(upload)
        == (is_copy(state, viewer.collection, upload, entry)
          or is_copy(state, public_collection, upload, entry))
    }

  suspects =
    Set.of(copies(state, viewer.collection, entry) + copies(state, public_collection, entry))
  state.damage.put((viewer.collection, entry.sha256, entry.size), Damage { suspects })
}

// The uploads in the collection that have this entry's checksum and size.
fn copies(state: State, collection: Str, of: Entry) -> List<Text> {
  claim every upload: Text { result.has(upload) == is_copy(state, collection, upload, of) }

  rows =
    state.entries.all_with_key(it => it.checksum_in_collection, (collection, of.sha256, of.size))
  rows.values().map(entry => entry.upload)
}

spec fn is_copy(state: State, collection: Text, upload: Text, of: Entry) -> Bool {
  any name: Text {
    state.entries.row((collection, name)) is some(entry)
      and (entry.upload, entry.sha256, entry.size) == (upload, of.sha256, of.size)
  }
}

// Call this when the viewer has uploaded the file in full. The suspects stay, since other names
// may still have them.
pub fn record_upload(edit state: State, viewer: Viewer, file: StoredFile) {
  claim state.damage.differs_only_at(
    (old state).damage,
    (viewer.collection, file.sha256, file.size),
  )
  claim every key: DamageKey {
    identical(state.damage.row(key)?.suspects, (old state).damage.row(key)?.suspects)
  }

  if viewer.collection == public_collection { return }

  _ = state.damage.update((viewer.collection, file.sha256, file.size), damage => {
    damage.is_uploaded_again = true
  })
}
