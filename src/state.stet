// The stored data, and the rules that every change to it follows. state_rules.stet has a
// function for each rule.
import error
import server/saved_state { Tx }
import server/store
import ./disk { StoredFile }
import ./file_cleanup
import ./state_rules as rule
import ./survey { Survey }

pub const operator_role = 1

// Each client has a collection of files, under the client's id. No client has this id.
pub const public_collection = "public"

pub type Label = Text where 1 <= it.size <= 200

// A company whose contract is running.
pub data Client { name: Label, quota_bytes: Size }

// Lets one tester act for one client. The key's id is the id that they sign in with.
pub data TesterKey { client: Text, tester: Label, token_hash: Text }
pub data KeyIndexes { client: store.Index<Text>, token_hash: store.Index<Text> }

pub KeyIndexes is store.Indexes<Text, TesterKey> {
  fn add_keys(edit self, _id: Text, key: TesterKey) {
    @client.add(key.client)
    @token_hash.add_unique(key.token_hash)
  }
}

pub type FileName = Text where is_file_name(it), "must be a file's name, of up to 255 bytes"

// A name has to work as one part of a URL's path, where the router also splits at a semicolon, and
// finds nothing for a lone replacement character.
fn is_file_name(name: Str) -> Bool {
  1 <= name.size <= 255
    and name != "."
    and name != ".."
    and name != "\u{fffd}"
    and name.bytes.all(byte => byte is not (0..=31 | 127 | '/' | ';' | '\\'))
}

// A name in a collection, which the spec calls a claim. It stands for the bytes of one upload.
pub data Entry { upload: Text, sha256: Text, size: Size, saved_at: Moment }

pub fn Entry.new(upload: Str, file: StoredFile, saved_at: Moment) -> Entry {
  Entry { upload, sha256: file.sha256, size: file.size, saved_at }
}

pub data EntryIndexes {
  upload: store.Index<Text>,
  upload_in_collection: store.Index<(Text, Text)>,
  checksum_in_collection: store.Index<(Text, Text, Int)>,
  file_in_collection: store.Index<(Text, Text, Text, Int)>,
  bytes_in_collection: store.Index<Text>,
}

pub EntryIndexes is store.Indexes<(Text, Text), Entry> {
  fn add_keys(edit self, key: (Text, Text), entry: Entry) {
    (collection, _) = key
    @upload.add(entry.upload)
    @upload_in_collection.add((collection, entry.upload))
    @checksum_in_collection.add((collection, entry.sha256, entry.size))
    @file_in_collection.add((collection, entry.upload, entry.sha256, entry.size))
    @bytes_in_collection.add_amount(collection, entry.size)
  }
}

// Where the bytes of one full upload are stored. It has a file of its own, and is settled once
// sharing.stet has looked for an identical one to link that to, which it does at `compare_at`. Its
// id is its file's, except in the data that earlier_uploads.stet describes.
pub data Upload {
  file: StoredFile,
  is_settled: Bool = false,
  compare_at: Moment? = none,
  was_published: Bool = false,
}

pub data UploadIndexes {
  file: store.Index<Text>,
  settled_sha256: store.Index<Text>,
  comparison: store.Due,
}

pub UploadIndexes is store.Indexes<Text, Upload> {
  fn add_keys(edit self, _id: Text, upload: Upload) {
    @file.add(upload.file.id)
    @comparison.add(upload.compare_at)
    if upload.is_settled { @settled_sha256.add(upload.file.sha256) }
  }
}

// A stored file that no upload has any longer, and that's waiting to be deleted.
pub data UnusedFile { delete_at: Moment }
pub data UnusedFileIndexes { deletion: store.Due }

pub UnusedFileIndexes is store.Indexes<Text, UnusedFile> {
  fn add_keys(edit self, _file_id: Text, file: UnusedFile) { @deletion.add(file.delete_at) }
}

// The id of the tester's key that asked, and then the challenge's own.
pub type ChallengeKey = (Text, Text)

// An open challenge. Sending `answer` in time gives this name in the client's files to a file
// with this checksum and size, if the client or the public collection has one by then.
pub data Challenge { name: FileName, sha256: Text, size: Size, answer: Text, expires_at: Moment }
pub data ChallengeIndexes { expires: store.Due }

pub ChallengeIndexes is store.Indexes<ChallengeKey, Challenge> {
  fn add_keys(edit self, _key: ChallengeKey, challenge: Challenge) {
    @expires.add(challenge.expires_at)
  }
}

// A client, and the checksum and size of a file in which its download has met damage.
pub type DamageKey = (Text, Text, Int)

// The client can't skip that file until it has uploaded it again, and never onto a suspect upload.
pub data Damage { suspects: Set<Text>, is_uploaded_again: Bool = false }

// A client, and the id of one of its uploads.
pub type UnfinishedKey = (Text, Text)

// An upload that's being sent in pieces. It isn't a file yet, whatever it's declared to be.
pub data Unfinished { name: FileName, sha256: Text, size: Size, received: Size, expires_at: Moment }
  where received <= size

pub fn Unfinished.is_live(self, now: Moment) -> Bool { now < @expires_at }

pub data UnfinishedIndexes { partial_file: store.Index<Text>, expires: store.Due }

pub UnfinishedIndexes is store.Indexes<UnfinishedKey, Unfinished> {
  fn add_keys(edit self, key: UnfinishedKey, upload: Unfinished) {
    (_, id) = key
    @partial_file.add(disk.partial_name(id))
    @expires.add(upload.expires_at)
  }
}

// An entry's key is its collection and its name. A survey's is the id of its upload.
pub type State {
  pub clients: store.Table<Text, Client> = store.Table(),
  pub keys: store.Table<Text, TesterKey, store.InMemory, KeyIndexes> = store.Table(),
  pub entries: store.Table<(Text, Text), Entry, store.InMemory, EntryIndexes> = store.Table(),
  pub uploads: store.Table<Text, Upload, store.InMemory, UploadIndexes> = store.Table(),
  pub surveys: store.Table<Text, Survey> = store.Table(),
  pub challenges: store.Table<ChallengeKey, Challenge, store.InMemory, ChallengeIndexes> =
    store.Table(),
  pub unused_files: store.Table<Text, UnusedFile, store.InMemory, UnusedFileIndexes> =
    store.Table(),
  pub damage: store.Table<DamageKey, Damage> = store.Table(),
  pub unfinished: store.Table<UnfinishedKey, Unfinished, store.InMemory, UnfinishedIndexes> =
    store.Table(),
}

// The table that was saved as "challenges" had rows of another type, which lasted five minutes.
pub State is store.Tables {
  challenges as "open_challenges"
  removed = ["challenges"]
}

pub const database = saved_state.Database<State>.new()

// Whether this collection, or the public one, has an entry for the upload.
pub fn State.is_visible(self, collection: Str, upload: Str) -> Bool {
  claim result == @shows(collection, upload)

  @entries.count_by(it => it.upload_in_collection, (collection, upload)) > 0
    or @entries.count_by(it => it.upload_in_collection, (public_collection, upload)) > 0
}

// The same, by the rows alone.
pub spec fn State.shows(self, collection: Text, upload: Text) -> Bool {
  @lists(collection, upload) or @lists(public_collection, upload)
}

// Whether one of the collection's names stands for the upload.
pub spec fn State.lists(self, collection: Text, upload: Text) -> Bool {
  any name: Text { @entries.row((collection, name))?.upload == upload }
}

pub fn State.is_in_use(self, file_id: Str) -> Bool { @uploads.count_by(it => it.file, file_id) > 0 }

pub State is saved_state.Stored {
  keeps_jobs = true

  // A key can be revoked while one of its requests, such as a long upload, is still running.
  fn check_caller(self, user: saved_state.AppUser, _now: Moment) {
    if user.key_hash is not none and not @keys.has(user.id) {
      fail error.new(401, code: "key_revoked")
    }
  }

  fn add_to_change(before: State, edit after: State, edit tx: Tx) {
    file_cleanup.schedule(before, edit after, tx.now)
    file_cleanup.discard_partial_files(before, after, edit tx)
  }

  fn rules(before: State, after: State, edit tx: Tx) {
    // A new table doesn't compile until it's named here, which is the time to give it a rule.
    State {
      clients: _,
      keys: _,
      entries: _,
      uploads: _,
      surveys: _,
      challenges: _,
      unused_files: _,
      damage: _,
      unfinished: _,
    } = after

    // Who may change what.
    tx.guard_rule(
      "only an operator changes contracts, keys and public files",
      rule.contracts_and_public_by_operator(before, after, tx),
    )

    kept_files = tx.keeps_rule(
      "only a client's own testers change its files",
      rule.files_by_own_testers(before, after, tx),
    )
    proved require kept_files

    kept_damage = tx.keeps_rule(
      "only a client's own testers change its record of damage",
      rule.damage_by_own_testers(before, after, tx),
    )
    proved require kept_damage

    kept_unfinished = tx.keeps_rule(
      "only a client's own testers change its unfinished uploads, until they expire",
      rule.unfinished_by_own_testers(before, after, tx),
    )
    proved require kept_unfinished

    kept_challenges = tx.keeps_rule(
      "only a key opens and answers its challenges, and they never change",
      rule.challenges_by_own_key(before, after, tx),
    )
    proved require kept_challenges

    // How a client comes to have a file.
    kept_earned = tx.keeps_rule(
      "a skip uses up its own challenge, for an own or a public file",
      rule.entries_are_earned(before, after, tx),
    )
    proved require kept_earned

    kept_copy = tx.keeps_rule(
      "a skip keeps its name's copy of the file, unless that's in doubt",
      rule.skips_keep_copy(before, after),
    )
    proved require kept_copy

    kept_growth = tx.keeps_rule(
      "an unfinished upload begins empty, and only gains bytes",
      rule.unfinished_only_grow(before, after),
    )
    proved require kept_growth

    // An upload's bytes, from when they're stored until they're deleted.
    tx.guard_rule(
      "a full upload starts with a file of its own",
      rule.new_uploads_have_own_file(before, after),
    )

    kept_same_file = tx.keeps_rule(
      "an upload's file and its survey never change",
      rule.uploads_keep_file(before, after),
    )
    proved require kept_same_file

    kept_claimed = tx.keeps_rule(
      "an upload is kept while anyone has a claim on it",
      rule.claimed_uploads_stay(before, after),
    )
    proved require kept_claimed

    tx.guard_rule(
      "only a file that no upload has is deleted",
      rule.only_unused_files_go(before, after),
    )

    // The end of a contract.
    kept_nothing_left = tx.keeps_rule(
      "a contract that ends leaves no claims, keys, record of damage or unfinished uploads",
      rule.ended_contracts_leave_nothing(before, after),
    )
    proved require kept_nothing_left
  }
}
