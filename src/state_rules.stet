// Whether a change keeps each of the rules in `State.rules`, in the same order.
import server/saved_state { Tx }
import ./state { Entry, State, operator_role, public_collection }

// Who may change what.

pub inline fn contracts_and_public_by_operator(before: State, after: State, tx: Tx) -> Bool {
  is_operator = tx.role >= operator_role
  after.clients.all_changes(before.clients, (_, _, _) => is_operator)
    and after.keys.all_changes(before.keys, (_, _, _) => is_operator)
    and after.entries.all_changes(
      before.entries,
      ((collection, _), _, _) => is_operator or collection != public_collection,
    )
}

pub inline fn files_by_own_testers(before: State, after: State, tx: Tx) -> Bool {
  after.entries.all_changes(before.entries, ((collection, _), _, entry) => {
    collection == public_collection or may_change(before, after, tx, collection, entry is none)
  })
}

pub inline fn damage_by_own_testers(before: State, after: State, tx: Tx) -> Bool {
  after.damage.all_changes(before.damage, ((client, _, _), _, saved) => {
    may_change(before, after, tx, client, saved is none)
  })
}

pub inline fn unfinished_by_own_testers(before: State, after: State, tx: Tx) -> Bool {
  after.unfinished.all_changes(before.unfinished, ((client, _), was, upload) => {
    is_expiry = upload is none and was?.is_live(tx.now) == false
    is_expiry or may_change(before, after, tx, client, upload is none)
  })
}

// A client's row may be changed by one of its testers, or removed once its contract has ended.
inline fn may_change(before: State, after: State, tx: Tx, client: Text, is_removal: Bool) -> Bool {
  (is_removal and not after.clients.has(client)) or before.keys.get(tx.user_id)?.client == client
}

// Nobody may edit an open challenge, since that could point it at another name or file, or give it
// longer.
pub inline fn challenges_by_own_key(before: State, after: State, tx: Tx) -> Bool {
  after.challenges.all_changes(before.challenges, ((asker, _), was, challenge) => {
    is_expiry = challenge is none and tx.user_id == ""
    is_expiry or (asker == tx.user_id and (was is none or challenge is none))
  })
}

// How a client comes to have a file.

// An entry comes from a full upload, or else uses up the challenge that asked for it.
pub inline fn entries_are_earned(before: State, after: State, tx: Tx) -> Bool {
  after.entries.all_changes(before.entries, ((collection, name), _, saved) => {
    entry = saved else return true
    if not before.uploads.has(entry.upload) and after.uploads.has(entry.upload) { return true }

    (has_original(before, collection, entry) or has_original(before, public_collection, entry))
      and before.keys.get(tx.user_id)?.client == collection
      and uses_up_challenge(before, after, tx, name, entry)
  })
}

// Whether the collection has an entry with the same upload, checksum and size as this one.
fn has_original(state: State, collection: Str, entry: Entry) -> Bool {
  claim result == any name: Text {
    state.entries.row((collection, name)) is some(original)
      and original.upload == entry.upload
      and original.sha256 == entry.sha256
      and original.size == entry.size
  }

  state.entries.count_by(
    it => it.file_in_collection,
    (collection, entry.upload, entry.sha256, entry.size),
  ) > 0
}

// Whether the change removes one of its maker's challenges for this name and file, in time.
inline fn uses_up_challenge(before: State, after: State, tx: Tx, name: Str, entry: Entry) -> Bool {
  not after.challenges.all_changes(before.challenges, ((asker, _), was, challenge) => {
    asked = was else return true
    is_this_one = asker == tx.user_id
      and asked.name == name
      and asked.sha256 == entry.sha256
      and asked.size == entry.size
    not (is_this_one and challenge is none and tx.now < asked.expires_at)
  })
}

// A skip doesn't read the whole file. So if it gave a name another copy of the file that the name
// has already, it could swap a good copy for one whose damage nobody has found yet.
pub inline fn skips_keep_copy(before: State, after: State) -> Bool {
  after.entries.all_changes(before.entries, ((collection, _), was, saved) => {
    earlier = was else return true
    entry = saved else return true
    is_swap = before.uploads.has(entry.upload)
      and entry.upload != earlier.upload
      and (entry.sha256, entry.size) == (earlier.sha256, earlier.size)
    not is_swap
      or (before.damage.get((collection, entry.sha256, entry.size)) is some(found)
        and found.suspects.has(earlier.upload))
  })
}

pub inline fn unfinished_only_grow(before: State, after: State) -> Bool {
  after.unfinished.all_changes(before.unfinished, (_, was, saved) => {
    upload = saved else return true
    earlier = was else return upload.received == 0
    (upload.name, upload.sha256, upload.size) == (earlier.name, earlier.sha256, earlier.size)
      and upload.received >= earlier.received
  })
}

// An upload's bytes, from when they're stored until they're deleted.

// If a new upload could name a file that's already stored, that would be a way to claim another
// client's file with no challenge.
pub inline fn new_uploads_have_own_file(before: State, after: State) -> Bool {
  after.uploads.all_changes(before.uploads, (_, was, saved) => {
    upload = saved else return true
    was is not none or not before.is_in_use(upload.file.id)
  })
}

// An upload's `file` has the name on the disk, the size and the checksum. Since those stay, sharing
// changes nothing that a client is told, and no upload comes to have a file that's being deleted.
pub inline fn uploads_keep_file(before: State, after: State) -> Bool {
  after.uploads.all_changes(before.uploads, (_, was, upload) => {
    was is none or upload is none or was?.file == upload?.file
  })
    and after.surveys.all_changes(
      before.surveys,
      (id, _, _) => not before.uploads.has(id) or not after.uploads.has(id),
    )
}

pub inline fn claimed_uploads_stay(before: State, after: State) -> Bool {
  after.uploads.all_changes(before.uploads, (id, _, upload) => {
    upload is not none or after.entries.count_by(it => it.upload, id) == 0
  })
}

pub inline fn only_unused_files_go(before: State, after: State) -> Bool {
  after.unused_files.all_changes(before.unused_files, (id, _, _) => not after.is_in_use(id))
}

// The end of a contract.

pub inline fn ended_contracts_leave_nothing(before: State, after: State) -> Bool {
  after.clients.all_changes(before.clients, (id, _, client) => {
    client is not none
      or (after.entries.count_under(id) == 0
        and after.keys.count_by(it => it.client, id) == 0
        and after.damage.count_under(id) == 0
        and after.unfinished.count_under(id) == 0)
  })
}
