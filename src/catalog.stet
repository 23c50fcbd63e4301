// Adding entries to a collection and removing them. An upload is kept while any entry has it.
import json { Json }
import ./access { Viewer }
import ./paging { Listing, PageQuery }
import ./state { Entry, FileName, State, public_collection }

// An entry as callers see it, which says nothing of how its bytes are stored.
pub data EntryReply { name: Text, sha256: Text, size: Size, saved_at: Moment }
pub EntryReply is Json

pub fn describe(name: Str, entry: Entry) -> EntryReply {
  EntryReply { name, sha256: entry.sha256, size: entry.size, saved_at: entry.saved_at }
}

pub fn list(state: State, viewer: Viewer, query: PageQuery) -> Listing<EntryReply> {
  claim every item in result.items { is_in(state, viewer.collection, item) }

  page_of(state, viewer.collection, query)
}

pub fn list_public(state: State, query: PageQuery) -> Listing<EntryReply> {
  claim every item in result.items { is_in(state, public_collection, item) }

  page_of(state, public_collection, query)
}

spec fn is_in(state: State, collection: Text, item: EntryReply) -> Bool {
  state.entries.row((collection, item.name)) is some(entry)
    and (item.sha256, item.size, item.saved_at) == (entry.sha256, entry.size, entry.saved_at)
}

fn page_of(state: State, collection: Str, query: PageQuery) -> Listing<EntryReply> {
  rows = state.entries.all().under(collection)
  page = rows.page(query.from, query.limit, ((_, name), entry) => describe(name, entry))
  Listing { items: page.items, next: page.next }
}

// Saves the entry, in place of any that has its name. The caller checks the quota.
pub fn put(edit state: State, viewer: Viewer, name: FileName, entry: Entry) {
  replaced = state.entries.get((viewer.collection, name))
  state.entries.put((viewer.collection, name), entry)
  if replaced is some(earlier) { release(edit state, earlier.upload) }
}

pub fn remove(edit state: State, viewer: Viewer, name: Str) {
  entry = viewer.entry(state, name)
  state.entries.remove((viewer.collection, name))
  release(edit state, entry.upload)
}

pub fn remove_all(edit state: State, collection: Str) {
  for (_, entry) in state.entries.remove_range(:under(collection)) {
    release(edit state, entry.upload)
  }
}

// Removes an upload unless it has an entry. file_cleanup.stet then sees to its file.
fn release(edit state: State, upload: Str) {
  if state.entries.count_by(it => it.upload, upload) == 0 {
    state.uploads.remove(upload)
    state.surveys.remove(upload)
  }
}
