// Sending a tester one of their client's files, or a range of it.
import error
import sha256
import server/http { Request, Response, SignedIn }
import ./access { Viewer }
import ./byte_ranges { ByteRange }
import ./damage
import ./disk { Unreadable }
import ./range_header { Portion }
import ./state { Entry, State, database }
import ./storage
import ./survey { Survey, block_bytes }

// No header may describe the stored file, as its inode or its date would. Those change when an
// upload is shared, and so would reveal that someone else has the same bytes. So the tag is the
// checksum.
pub fn send(
  caller: SignedIn<Text>,
  viewer: Viewer,
  name: Str,
  request: Request,
  edit out: http.Stream,
) {
  // It reads only the upload that has this name in the viewer's own collection.
  claim before storage.read(_, read_upload, _) {
    last Viewer.entry(viewer, _, name) returned named and named.upload == read_upload
  }

  // A 206 names the part that was asked for, of the file whose tag was compared.
  claim before http.BodyWriter.set_range(_, first, upto, size) {
    last look_up(_, viewer, name) returned (named, surveyed)
      and size == surveyed.size
      and last range_header.portion_for(request, "\"{named.sha256}\"", size) returned :part(part)
      and (first, upto) == (part.offset, part.end())
  }

  // Each chunk comes from a block that has that file's checksum for it, and starts where the last
  // one ended.
  claim before http.BodyWriter.add(writer, chunk) {
    last look_up(_, viewer, name) returned (_, surveyed)
      and last range_header.portion_for(_, _, _) returned asked
      and last storage.read(_, _, block) returned some(bytes)
      and is_next_chunk(surveyed, block, bytes, chunk, asked.start() + writer.size_so_far)
  }

  (entry, survey) = look_up(database.state(), viewer, name)
  tag = "\"{entry.sha256}\""
  portion = range_header.portion_for(request, tag, survey.size)
  if portion is :outside { return out.send(bad_range(request, survey.size)) }

  head = http.download(name, []).header("accept-ranges", "bytes").header("etag", tag)
  var upload = copy entry.upload
  out.send_with(head, body => {
    wanted = announce(edit body, portion, survey.size)

    // Only a whole block can be checked, so it reads all of each one that has a wanted byte.
    while body.size_so_far < wanted.length {
      next = wanted.offset + body.size_so_far
      index = next / block_bytes
      found = read_checked_block(viewer, upload, survey, index) catch Unreadable(failure) {
        record_damage(caller, entry, edit body)
        fail failure.cause
      }

      if found is some(bytes) {
        block = survey.block_range(index)
        body.add(bytes[next - block.offset..min(wanted.end(), block.end()) - block.offset])
      } else {
        upload = follow_replacement(viewer, name, entry, edit body)
      }
    }
  })
}

spec fn is_next_chunk(survey: Survey, block: ByteRange, bytes: [u8], chunk: [u8], at: Int) -> Bool {
  block.offset % block_bytes == 0
    and survey.blocks.get(block.offset / block_bytes)?.sha256 == sha256.sha256(bytes)
    and block.offset <= at
    and at - block.offset + chunk.size <= bytes.size
    and chunk == bytes[at - block.offset..at - block.offset + chunk.size]
}

// Says in the headers which of the file's bytes the body has, and returns their range.
fn announce(edit body: http.BodyWriter, portion: Portion, file_bytes: Size) -> ByteRange {
  if portion is :part(part) {
    body.set_range(part.offset, part.end(), file_bytes)
    return part
  }

  body.set_length(file_bytes)
  ByteRange { offset: 0, length: file_bytes }
}

// Returns none if the upload has gone. A block that has changed counts as unreadable.
fn read_checked_block(viewer: Viewer, upload: Str, survey: Survey, index: Size) -> List<u8>? {
  bytes = try storage.read(viewer, upload, survey.block_range(index))
  if sha256.sha256(bytes) != survey.blocks[index].sha256 {
    fail Unreadable { is_disk_error: false, cause: error.other("a stored file is damaged") }
  }

  bytes
}

// Call this when the entry's upload has gone. If the same file was sent again in its place, this
// returns the upload to carry on from.
fn follow_replacement(viewer: Viewer, name: Str, entry: Entry, edit body: http.BodyWriter) -> Text {
  successor = viewer.entry(database.state(), name)
  if successor.sha256 != entry.sha256 {
    body.add_now([])  // Once the headers have gone, a failure breaks the download off.
    fail error.conflict("the file has been replaced")
  }

  successor.upload
}

fn bad_range(request: Request, file_bytes: Size) -> Response {
  refusal = error.new(416, "the range has none of the file's bytes", code: "bad_range")
  http.coded_errors(request, refusal).header("content-range", "bytes */{file_bytes}")
}

// This is saved before the download breaks off, so the tester's next declaration sees it. Another
// site can't set it off, since no cookie signs a caller in.
fn record_damage(caller: SignedIn<Text>, entry: Entry, edit body: http.BodyWriter) {
  http.any_write_in_read(edit body, _ => as_cleanup(() => {
    database.change(caller, (state, tx) => {
      tx.allow_when_full()
      damage.record(edit state, access.tester_in(state, tx), entry)
    })
  })) catch failure {
    Log.line("couldn't record that a stored file is damaged: {failure}")
  }
}

fn look_up(state: State, viewer: Viewer, name: Str) -> (Entry, Survey) {
  entry = viewer.entry(state, name)
  (entry, viewer.survey(state, entry.upload) else panic("an entry's upload has a survey"))
}
