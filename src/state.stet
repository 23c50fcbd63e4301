// The stored data, and the rules that every change to it follows.
import error
import server/saved_state { Tx }
import server/store
import ./disk { StoredFile }
import ./file_cleanup
import ./survey { Survey }

pub const operator_role = 1

// Each client has a collection of files, under the client's id. No client has this id.
pub const public_collection = "public"

pub type Label = Text where 1 <= it.size <= 200

// A company whose contract is running.
pub data Client { name: Label, quota_bytes: Size }

// Lets one tester act for one client. The key's id is the id that they sign in with.
pub data TesterKey { client: Text, tester: Label, token_hash: Text }
pub data KeyIndexes { client: store.Index<Text>, token_hash: store.Index<Text> }

pub KeyIndexes is store.Indexes<Text, TesterKey> {
  fn add_keys(edit self, _id: Text, key: TesterKey) {
    @client.add(key.client)
    @token_hash.add_unique(key.token_hash)
  }
}

pub type FileName = Text where is_file_name(it), "must be a file's name, of up to 255 bytes"

// A name has to work as one part of a URL's path, where the router also splits at a semicolon, and
// finds nothing for a lone replacement character.
fn is_file_name(name: Str) -> Bool {
  1 <= name.size <= 255
    and name != "."
    and name != ".."
    and name != "\u{fffd}"
    and name.bytes.all(byte => byte is not (0..=31 | 127 | '/' | ';' | '\\'))
}

// A name in a collection, which the spec calls a claim. It stands for the bytes of one upload.
pub data Entry { upload: Text, sha256: Text, size: Size, saved_at: Moment }

pub fn Entry.new(upload: Str, file: StoredFile, saved_at: Moment) -> Entry {
  Entry { upload, sha256: file.sha256, size: file.size, saved_at }
}

pub data EntryIndexes {
  upload: store.Index<Text>,
  upload_in_collection: store.Index<(Text, Text)>,
  checksum_in_collection: store.Index<(Text, Text, Int)>,
  file_in_collection: store.Index<(Text, Text, Text, Int)>,
  bytes_in_collection: store.Index<Text>,
}

pub EntryIndexes is store.Indexes<(Text, Text), Entry> {
  fn add_keys(edit self, key: (Text, Text), entry: Entry) {
    (collection, _) = key
    @upload.add(entry.upload)
    @upload_in_collection.add((collection, entry.upload))
    @checksum_in_collection.add((collection, entry.sha256, entry.size))
    @file_in_collection.add((collection, entry.upload, entry.sha256, entry.size))
    @bytes_in_collection.add_amount(collection, entry.size)
  }
}

// Where the bytes of one full upload are stored. It has a file of its own, and is settled once
// sharing.stet has looked for an identical one to link that to, which it does at `compare_at`.
pub data Upload {
  file: StoredFile,
  is_settled: Bool = false,
  compare_at: Moment? = none,
  was_published: Bool = false,
}

pub data UploadIndexes {
  file: store.Index<Text>,
  settled_sha256: store.Index<Text>,
  comparison: store.Due,
}

pub UploadIndexes is store.Indexes<Text, Upload> {
  fn add_keys(edit self, _id: Text, upload: Upload) {
    @file.add(upload.file.id)
    @comparison.add(upload.compare_at)
    if upload.is_settled { @settled_sha256.add(upload.file.sha256) }
  }
}

// A stored file that no upload has any longer, and that's waiting to be deleted.
pub data UnusedFile { delete_at: Moment }
pub data UnusedFileIndexes { deletion: store.Due }

pub UnusedFileIndexes is store.Indexes<Text, UnusedFile> {
  fn add_keys(edit self, _file_id: Text, file: UnusedFile) { @deletion.add(file.delete_at) }
}

// The id of the tester's key that asked, and then the challenge's own.
pub type ChallengeKey = (Text, Text)

// An open challenge. Sending `answer` in time gives this name in the client's files to a file
// with this checksum and size, if the client or the public collection has one by then.
pub data Challenge { name: FileName, sha256: Text, size: Size, answer: Text, expires_at: Moment }
pub data ChallengeIndexes { expires: store.Due }

pub ChallengeIndexes is store.Indexes<ChallengeKey, Challenge> {
  fn add_keys(edit self, _key: ChallengeKey, challenge: Challenge) {
    @expires.add(challenge.expires_at)
  }
}

// A client, and the checksum and size of a file in which its download has met damage.
pub type DamageKey = (Text, Text, Int)

// The client can't skip that file until it has uploaded it again, and never onto a suspect upload.
pub data Damage { suspects: Set<Text>, is_uploaded_again: Bool = false }

// A client, and the id of one of its uploads.
pub type UnfinishedKey = (Text, Text)

// An upload that's being sent in pieces. It isn't a file yet, whatever it's declared to be.
pub data Unfinished { name: FileName, sha256: Text, size: Size, received: Size, expires_at: Moment }
  where received <= size

pub fn Unfinished.is_live(self, now: Moment) -> Bool { now < @expires_at }

pub data UnfinishedIndexes { partial_file: store.Index<Text>, expires: store.Due }

pub UnfinishedIndexes is store.Indexes<UnfinishedKey, Unfinished> {
  fn add_keys(edit self, key: UnfinishedKey, upload: Unfinished) {
    (_, id) = key
    @partial_file.add(disk.partial_name(id))
    @expires.add(upload.expires_at)
  }
}

// An entry's key is its collection and its name. A survey's is the id of its upload.
pub type State {
  pub clients: store.Table<Text, Client> = store.Table(),
  pub keys: store.Table<Text, TesterKey, store.InMemory, KeyIndexes> = store.Table(),
  pub entries: store.Table<(Text, Text), Entry, store.InMemory, EntryIndexes> = store.Table(),
  pub uploads: store.Table<Text, Upload, store.InMemory, UploadIndexes> = store.Table(),
  pub surveys: store.Table<Text, Survey> = store.Table(),
  pub challenges: store.Table<ChallengeKey, Challenge, store.InMemory, ChallengeIndexes> =
    store.Table(),
  pub unused_files: store.Table<Text, UnusedFile, store.InMemory, UnusedFileIndexes> =
    store.Table(),
  pub damage: store.Table<DamageKey, Damage> = store.Table(),
  pub unfinished: store.Table<UnfinishedKey, Unfinished, store.InMemory, UnfinishedIndexes> =
    store.Table(),
}

// The table that was saved as "challenges" had rows of another type, which lasted five minutes.
pub State is store.Tables {
  challenges as "open_challenges"
  removed = ["challenges"]
}

pub const database = saved_state.Database<State>.new()

// Whether this collection, or the public one, has an entry for the upload.
pub fn State.is_visible(self, collection: Str, upload: Str) -> Bool {
  claim result == @shows(collection, upload)

  @entries.count_by(it => it.upload_in_collection, (collection, upload)) > 0
    or @entries.count_by(it => it.upload_in_collection, (public_collection, upload)) > 0
}

// The same, by the rows alone.
pub spec fn State.shows(self, collection: Text, upload: Text) -> Bool {
  @lists(collection, upload) or @lists(public_collection, upload)
}

// Whether one of the collection's names stands for the upload.
pub spec fn State.lists(self, collection: Text, upload: Text) -> Bool {
  any name: Text { @entries.row((collection, name))?.upload == upload }
}

// Whether the collection has an entry with the same upload, checksum and size as this one.
fn State.has_original(self, collection: Str, entry: Entry) -> Bool {
  claim result == any name: Text {
    @entries.row((collection, name)) is some(original)
      and original.upload == entry.upload
      and original.sha256 == entry.sha256
      and original.size == entry.size
  }

  @entries.count_by(
    it => it.file_in_collection,
    (collection, entry.upload, entry.sha256, entry.size),
  ) > 0
}

pub fn State.is_in_use(self, file_id: Str) -> Bool { @uploads.count_by(it => it.file, file_id) > 0 }

pub State is saved_state.Stored {
  keeps_jobs = true

  // A key can be revoked while one of its requests, such as a long upload, is still running.
  fn check_caller(self, user: saved_state.AppUser, _now: Moment) {
    if user.key_hash is not none and not @keys.has(user.id) {
      fail error.new(401, code: "key_revoked")
    }
  }

  fn add_to_change(before: State, edit after: State, edit tx: Tx) {
    file_cleanup.schedule(before, edit after, tx.now)
    file_cleanup.discard_partial_files(before, after, edit tx)
  }

  fn rules(before: State, after: State, edit tx: Tx) {
    State {
      clients,
      keys,
      entries,
      uploads,
      surveys,
      challenges,
      unused_files,
      damage,
      unfinished,
    } = after

    is_operator = tx.role >= operator_role

    by_operator = clients.all_changes(before.clients, (_, _, _) => is_operator)
      and keys.all_changes(before.keys, (_, _, _) => is_operator)
      and entries.all_changes(
        before.entries,
        ((collection, _), _, _) => is_operator or collection != public_collection,
      )
    tx.guard_rule("only an operator changes contracts, keys and public files", by_operator)

    by_holder = entries.all_changes(before.entries, ((collection, _), _, entry) => {
      is_contract_over = entry is none and not clients.has(collection)
      collection == public_collection
        or is_contract_over
        or before.keys.get(tx.user_id)?.client == collection
    })

    kept_by_holder = tx.keeps_rule("only a client's own testers change its files", by_holder)
    proved require kept_by_holder

    found_by_holder = damage.all_changes(before.damage, ((client, _, _), _, saved) => {
      is_contract_over = saved is none and not clients.has(client)
      is_contract_over or before.keys.get(tx.user_id)?.client == client
    })

    kept_found_by_holder =
      tx.keeps_rule("only a client's own testers change its record of damage", found_by_holder)
    proved require kept_found_by_holder

    sent_by_holder = unfinished.all_changes(before.unfinished, ((client, _), was, upload) => {
      is_contract_over = upload is none and not clients.has(client)
      is_expiry = upload is none and was?.is_live(tx.now) == false
      is_contract_over or is_expiry or before.keys.get(tx.user_id)?.client == client
    })

    kept_sent_by_holder = tx.keeps_rule(
      "only a client's own testers change its unfinished uploads, until they expire",
      sent_by_holder,
    )
    proved require kept_sent_by_holder

    only_grows = unfinished.all_changes(before.unfinished, (_, was, saved) => {
      upload = saved else return true
      earlier = was else return upload.received == 0
      (upload.name, upload.sha256, upload.size) == (earlier.name, earlier.sha256, earlier.size)
        and upload.received >= earlier.received
    })

    kept_only_grows =
      tx.keeps_rule("an unfinished upload begins empty, and only gains bytes", only_grows)
    proved require kept_only_grows

    // An entry comes from a full upload, or else uses up the challenge that asked for it.
    is_earned = entries.all_changes(before.entries, ((collection, name), _, saved) => {
      entry = saved else return true
      if not before.uploads.has(entry.upload) and uploads.has(entry.upload) { return true }

      (before.has_original(collection, entry) or before.has_original(public_collection, entry))
        and before.keys.get(tx.user_id)?.client == collection
        and uses_up_challenge(before, after, tx, name, entry)
    })

    kept_is_earned =
      tx.keeps_rule("a skip uses up its own challenge, for an own or a public file", is_earned)
    proved require kept_is_earned

    // The other copy may have damage that no download has met.
    keeps_copy = entries.all_changes(before.entries, ((collection, _), was, saved) => {
      earlier = was else return true
      entry = saved else return true
      is_swap = before.uploads.has(entry.upload)
        and entry.upload != earlier.upload
        and (entry.sha256, entry.size) == (earlier.sha256, earlier.size)
      not is_swap
        or (before.damage.get((collection, entry.sha256, entry.size)) is some(found)
          and found.suspects.has(earlier.upload))
    })

    kept_keeps_copy =
      tx.keeps_rule("a skip keeps its name's copy of the file, unless that's in doubt", keeps_copy)
    proved require kept_keeps_copy

    // Otherwise a change could point an open challenge at another name or file, or give it longer.
    never_edited = challenges.all_changes(before.challenges, ((asker, _), was, challenge) => {
      is_expiry = challenge is none and tx.user_id == ""
      is_expiry or (asker == tx.user_id and (was is none or challenge is none))
    })

    kept_never_edited = tx.keeps_rule(
      "only a key opens and answers its challenges, and they never change",
      never_edited,
    )
    proved require kept_never_edited

    // Otherwise a new upload would be a way to claim another client's file with no challenge.
    has_own_file = uploads.all_changes(before.uploads, (_, was, saved) => {
      upload = saved else return true
      was is not none or not before.is_in_use(upload.file.id)
    })

    tx.guard_rule("a full upload starts with a file of its own", has_own_file)

    nothing_left = clients.all_changes(before.clients, (id, _, client) => {
      client is not none or (entries.count_under(id) == 0 and damage.count_under(id) == 0)
    })

    kept_nothing_left =
      tx.keeps_rule("a contract that ends leaves no claims and no record of damage", nothing_left)
    proved require kept_nothing_left

    none_unfinished = clients.all_changes(before.clients, (id, _, client) => {
      client is not none or unfinished.count_under(id) == 0
    })

    kept_none_unfinished =
      tx.keeps_rule("a contract that ends leaves no unfinished uploads", none_unfinished)
    proved require kept_none_unfinished

    no_keys_left = clients.all_changes(before.clients, (id, _, client) => {
      client is not none or keys.count_by(it => it.client, id) == 0
    })

    tx.guard_rule("a contract that ends leaves no keys", no_keys_left)

    nothing_lost = uploads.all_changes(before.uploads, (id, _, upload) => {
      upload is not none or entries.count_by(it => it.upload, id) == 0
    })

    kept_nothing_lost =
      tx.keeps_rule("an upload is kept while anyone has a claim on it", nothing_lost)
    proved require kept_nothing_lost

    // Sharing changes nothing that a client is told about an upload.
    described_alike = uploads.all_changes(before.uploads, (_, was, upload) => {
      was is none
        or upload is none
        or (was?.file.size == upload?.file.size and was?.file.sha256 == upload?.file.sha256)
    })
      and surveys.all_changes(
        before.surveys,
        (id, _, _) => not before.uploads.has(id) or not uploads.has(id),
      )

    kept_described_alike =
      tx.keeps_rule("an upload's size, checksum and survey never change", described_alike)
    proved require kept_described_alike

    // Together, these two keep the deletion job from the bytes of any upload.
    is_unused = unused_files.all_changes(before.unused_files, (id, _, _) => not after.is_in_use(id))
    tx.guard_rule("only a file that no upload has is deleted", is_unused)

    never_moves = uploads.all_changes(before.uploads, (_, was, upload) => {
      was is none or upload is none or was?.file.id == upload?.file.id
    })

    kept_never_moves = tx.keeps_rule("an upload never moves to another file", never_moves)
    proved require kept_never_moves
  }
}

// Whether the change removes one of its maker's challenges for this name and file, in time.
inline fn uses_up_challenge(before: State, after: State, tx: Tx, name: Str, entry: Entry) -> Bool {
  not after.challenges.all_changes(before.challenges, ((asker, _), was, challenge) => {
    asked = was else return true
    is_this_one = asker == tx.user_id
      and asked.name == name
      and asked.sha256 == entry.sha256
      and asked.size == entry.size
    not (is_this_one and challenge is none and tx.now < asked.expires_at)
  })
}
