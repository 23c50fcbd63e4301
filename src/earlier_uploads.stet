// Uploads that an earlier version saved. Only for these does an upload's id differ from its file's.
//
// Those versions shared storage by giving several uploads one file's name, which a restored store
// may delete while a newer one still needs it. So once such an upload is settled, it also keeps a
// backup link to its file, under its own id, from which a start puts the name back.
import ./disk
import ./state { State, Upload, database }

// The name of the upload's backup link, or none if this version saved it, and so it needs none.
pub fn backup_link(id: Str, upload: Upload) -> Text? {
  if id == upload.file.id { none } else { id }
}

pub fn is_backup_link(state: State, name: Str) -> Bool {
  state.uploads.get(name) is some(upload) and backup_link(name, upload) is not none
}

// Puts back each file's name from its backup link, and makes the links that aren't there yet.
pub fn restore_links() {
  for (id, upload) in database.state().uploads.all().to_list() {
    link = backup_link(id, upload) else continue
    {
      disk.link_if_missing(from: link, to: upload.file.id)
      if upload.is_settled { disk.link_if_missing(from: upload.file.id, to: link) }
    } catch failure {
      Log.line("start: couldn't link a stored file: {failure}")
    }
  }
}
