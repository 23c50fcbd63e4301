// The stored record of each upload that's being sent in pieces. pieces.stet has the routes.
import error
import json { Json }
import server/saved_state { Tx }
import ./access { Viewer }
import ./catalog { EntryReply }
import ./declarations { Declaration }
import ./disk { StoredFile }
import ./full_uploads
import ./paging { Listing, PageQuery }
import ./quota
import ./state { State, Unfinished, UnfinishedKey, operator_role }
import ./survey { Survey }

const max_per_client = 100

pub data UploadReply {
  id: Text,
  name: Text,
  sha256: Text,
  size: Size,
  received: Size,
  expires_at: Moment,
}

pub UploadReply is Json

pub fn describe(id: Str, upload: Unfinished) -> UploadReply {
  Unfinished { name, sha256, size, received, expires_at } = upload
  UploadReply { id, name, sha256, size, received, expires_at }
}

// An upload that has expired has gone, whether or not `expire` has removed it yet.
pub fn find(state: State, viewer: Viewer, id: Str, now: Moment) -> Unfinished {
  claim succeeds
    == (state.unfinished.row((viewer.collection, id)) is some(row) and now < row.expires_at)
  claim if succeeds { state.unfinished.row((viewer.collection, id)) == result }

  upload = error.found(state.unfinished.get((viewer.collection, id)))
  if not upload.is_live(now) { fail error.not_found() }
  upload
}

pub fn list(state: State, viewer: Viewer, query: PageQuery, now: Moment) -> Listing<UploadReply> {
  claim every item in result.items {
    state.unfinished.row((viewer.collection, item.id)) is some(upload)
      and now < upload.expires_at
      and item == describe(item.id, upload)
  }

  rows = state.unfinished.all().under(viewer.collection)
  page = rows.page<UploadReply>(query.from, query.limit, ((_, id), upload) => {
    if upload.is_live(now) { describe(id, upload) } else { none }
  })

  Listing { items: page.items, next: page.next }
}

pub type Beginning = begun(UploadReply) | found(UploadReply)

pub fn begin(
  edit state: State,
  viewer: Viewer,
  declared: Declaration,
  id: Str,
  now: Moment,
  lifetime: Duration,
) -> Beginning {
  (name, sha256, size) = (declared.name, declared.checksum(), declared.size)
  others = live_uploads(state, viewer, now)
  if others.first_where(it => it.name == name and it.sha256 == sha256 and it.size == size)
      is some(same) {
    return :found(same)
  }

  quota.require_room(state, viewer, name, size)
  quota_bytes = error.found(state.clients.get(viewer.collection)).quota_bytes
  if others.size >= max_per_client or others.sum(it => it.size) + size > quota_bytes {
    fail error.new(429, code: "too_many_uploads")
  }

  upload = Unfinished { name, sha256, size, received: 0, expires_at: now + lifetime }
  state.unfinished.insert((viewer.collection, id), upload)
  :begun(describe(id, upload))
}

pub fn live_uploads(state: State, viewer: Viewer, now: Moment) -> List<UploadReply> {
  uploads = state.unfinished.keys_in(:under(viewer.collection)).map(key => {
    describe(key.1, state.unfinished.get(key) else panic("a row whose key is listed is there"))
  })

  uploads.filter(upload => now < upload.expires_at)
}

// Refuses a piece unless it could count just now.
pub fn require_fit(upload: Unfinished, offset: Int, length: Size) {
  if offset != upload.received {
    fail error.conflict("the offset has to be the count of bytes received", code: "wrong_offset")
  }

  if length == 0 or length > upload.size - upload.received {
    fail error.bad_request("a piece can't be empty, or pass the file's size")
  }
}

// Call this once the piece is on the disk.
pub fn count_piece(
  edit state: State,
  viewer: Viewer,
  id: Str,
  offset: Int,
  length: Size,
  now: Moment,
  lifetime: Duration,
) -> UploadReply {
  claim if succeeds {
    (old state).unfinished.row((viewer.collection, id))?.received == offset
      and state.unfinished.row((viewer.collection, id))?.received == offset + length
      and result.received == offset + length
  }

  claim identical(state, State { ..old state, unfinished: state.unfinished })

  earlier = find(state, viewer, id, now)
  require_fit(earlier, offset, length)
  upload = Unfinished { ..earlier, received: offset + length, expires_at: now + lifetime }
  state.unfinished.put((viewer.collection, id), upload)
  describe(id, upload)
}

// Refuses a finish unless every byte has come, and there's room for the file.
pub fn ready_to_finish(state: State, viewer: Viewer, id: Str, now: Moment) -> Unfinished {
  upload = find(state, viewer, id, now)
  if upload.received < upload.size {
    fail error.conflict("some of the file's bytes are still to come", code: "incomplete")
  }

  quota.require_room(state, viewer, upload.name, upload.size)
  upload
}

// Call this once the upload's bytes have been copied to `file`.
pub fn finish(edit state: State, tx: Tx, id: Str, file: StoredFile, survey: Survey) -> EntryReply {
  // The file appears only once all of its bytes have come, and has the declared checksum.
  claim if succeeds {
    (old state).keys.row(tx.user_id) is some(key)
      and (old state).unfinished.row((key.client, id)) is some(sent)
      and sent.received == sent.size
      and (file.sha256, file.size) == (sent.sha256, sent.size)
      and state.unfinished.row((key.client, id)) is none
      and if tx.role < operator_role {
        state.entries.row((key.client, sent.name)) is some(entry)
          and (entry.sha256, entry.size) == (sent.sha256, sent.size)
      }
  }

  viewer = access.tester_in(state, tx)
  upload = ready_to_finish(state, viewer, id, tx.now)
  if file.sha256 != upload.sha256 or file.size != upload.size { fail wrong_checksum() }

  state.unfinished.remove((viewer.collection, id))
  full_uploads.save_upload(edit state, tx, upload.name, file, survey)
}

pub fn wrong_checksum() -> error.Error {
  error.new(422, "the bytes don't have the declared checksum", code: "wrong_checksum")
}

pub fn drop(edit state: State, viewer: Viewer, id: Str, now: Moment) {
  _ = find(state, viewer, id, now)
  state.unfinished.remove((viewer.collection, id))
}

pub fn expire(edit state: State, edit tx: Tx, key: UnfinishedKey) {
  upload = state.unfinished.get(key) else panic("a row that's due is there")
  tx.allow_when_full()
  if not upload.is_live(tx.now) { state.unfinished.remove(key) }
}
