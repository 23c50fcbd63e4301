// What a start does with the stored files, after a crash or with a store that's missing or
// restored.
import error
import file_changes
import file_details
import file_trees
import io
import ./disk { FilesFolder }
import ./earlier_uploads
import ./file_cleanup
import ./state { State, database }

// Call this before opening the store, which would make an empty one in place of one that's missing.
pub fn require_store(data: Path, folder: FilesFolder) {
  if has_store(data) or not io.exists(folder.path) or io.list_names(folder.path).is_empty() {
    return
  }

  fail error.other(
    "the store is missing from DATA, but DATA/files isn't empty. Put the store back, or to start with no data, move DATA/files elsewhere"
  )
}

// The server library keeps the store in these two files, and starts afresh if both are empty.
fn has_store(data: Path) -> Bool {
  ["state.0", "state.1"].any(name => io.stat("{data}/{name}") is some(file) and file.size > 0)
}

// Call this once the store is open, and before any upload can begin.
pub fn put_files_in_order(folder: FilesFolder, set_aside: Path) {
  io.make_folders(folder.path)
  earlier_uploads.restore_links()
  io.sync(folder.path)
  sweep(folder, set_aside)
}

// Deletes the uploads and links that a crash cut short and the files that were waiting to be
// deleted. Any other file that no upload has is set aside, since the store may have been restored
// from before it was saved.
fn sweep(folder: FilesFolder, set_aside: Path) {
  _ = file_changes.remove_temps(folder.path)  // A piece's file has a name for a moment.
  queued = file_cleanup.queued_deletions()
  var moved = 0
  for name in io.list_names(folder.path) {
    path: Path = "{folder.path}/{name}"
    if is_kept(database.state(), name) or io.stat_no_follow(path)?.kind == :folder { continue }

    is_unwanted = database.state().unused_files.has(name) or queued.has(name)
    is_cut_short = file_trees.is_unfinished(name) or name.ends_with(disk.new_link_suffix)
    if is_unwanted or is_cut_short {
      io.remove(path, durable: false)
    } else {
      io.make_folders(set_aside)
      file_details.move(path, free_path(set_aside, name))
      moved += 1
    }
  }

  Log.line("start: moved {moved} of the files in DATA/files to DATA/set-aside")
}

fn is_kept(state: State, name: Str) -> Bool {
  state.is_in_use(name)
    or earlier_uploads.is_backup_link(state, name)
    or state.unfinished.count_by(it => it.partial_file, name) > 0
}

fn free_path(folder: Path, name: Str) -> Path {
  var path: Path = "{folder}/{name}", copies = 1
  while io.stat_no_follow(path) is not none {
    copies += 1
    path = "{folder}/{name}.{copies}"
  }

  path
}
