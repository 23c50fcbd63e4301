// Full uploads and downloads.
import error
import sha256
import server/http { Created, Reply, Request, Response, SignedIn }
import server/rules { Actor }
import server/saved_state { Tx }
import ./access { Viewer }
import ./byte_ranges { ByteRange }
import ./catalog
import ./damage
import ./disk { StoredFile, Unreadable }
import ./housekeeping
import ./preconditions
import ./quota
import ./range_header
import ./state { Entry, FileName, State, Upload, database, public_collection }
import ./storage
import ./survey { Survey, Surveyor, block_bytes }

// The limits for a route that calls `receive`.
pub const upload_options = http.Options {
  max_body: quota.max_file_bytes,
  stream_body: true,
  time_limit: 12h,
}

// Stores the request's body under `name` in the viewer's collection.
pub fn receive(
  by: Actor<Text>,
  viewer: Viewer,
  asked_name: http.Later<FileName>,
  request: Request,
  edit out: http.Stream,
) {
  // The router would give a bad name 404.
  name = asked_name.read() catch _ { fail error.bad_request("that can't be a file's name") }
  length = length_of(request)
  require_plain_upload(request, length)
  saved = quota.with_room_to_arrive(viewer, name, length, max_bytes => {
    var bytes_left = max_bytes
    store(
      () => {
        chunk = try out.next_chunk(request)
        bytes_left = Size.of(bytes_left - chunk.size) else fail quota.exceeded()
        chunk
      },
      (file, survey) => {
        database.change(by, (state, tx) => save_upload(edit state, tx, name, file, survey))
      },
    )
  })

  out.send(Created(saved).respond())
}

pub fn length_of(request: Request) -> Size? {
  Size.of(try request.header("content-length")?.to_int())
}

// An upload stores its body as it's sent, as the whole file, in place of any that has its name. A
// sender who asks for something else is refused.
fn require_plain_upload(request: Request, length: Size?) {
  preconditions.require_none(request)
  require_no_encoding(request)
  if request.header("content-range") is some(range) and not is_whole_file(range, length) {
    fail error.bad_request("an upload can't be resumed, so send the whole file")
  }
}

pub fn require_no_encoding(request: Request) {
  if request.header_bytes("content-encoding") is some(coding)
      and not coding.equals_no_case_ascii("identity") {
    fail error.bad_request("an upload isn't decoded, so its Content-Encoding can only be identity")
  }
}

fn is_whole_file(content_range: Str, length: Size?) -> Bool {
  length is some(size) and content_range == "bytes 0-{size - 1}/{size}"
}

// Writes the chunks to a new file, for `save` to record in a change.
pub fn store(
  source: fn() -> List<u8>? fails error.Error,
  save: fn(StoredFile, Survey) -> catalog.EntryReply fails error.Error,
) -> catalog.EntryReply {
  var surveyor = Surveyor()
  file = disk.write(() => {
    chunk = try source()
    surveyor.add(chunk)
    chunk
  })

  save(file, surveyor.survey()) catch failure {
    // If the change may have been saved, the file has to stay. The next start looks at it again.
    if failure.had_no_effect() { as_cleanup(() => disk.remove(file.id)) }
    fail failure
  }
}

pub fn save_upload(
  edit state: State,
  tx: Tx,
  name: FileName,
  file: StoredFile,
  survey: Survey,
) -> catalog.EntryReply {
  viewer = access.writer(state, tx)
  quota.require_room(state, viewer, name, file.size)

  upload = file.id
  entry = Entry(upload, file, tx.now)
  state.uploads.insert(upload, Upload {
    file,
    compare_at: housekeeping.time_after(tx.now),
    was_published: viewer.collection == public_collection,
  })

  state.surveys.insert(upload, survey)
  catalog.put(edit state, viewer, name, entry)
  damage.record_upload(edit state, viewer, file)
  catalog.describe(name, entry)
}

// No header may describe the stored file, as its inode or its date would. Those change when an
// upload is shared, and so would reveal that someone else has the same bytes. So the tag is the
// checksum.
pub fn send(
  caller: SignedIn<Text>,
  viewer: Viewer,
  name: Str,
  request: Request,
  edit out: http.Stream,
) {
  // It reads only the upload that has this name in the viewer's own collection.
  claim before storage.read(_, read_upload, _) {
    last Viewer.entry(viewer, _, name) returned named and named.upload == read_upload
  }

  // A 206 names the part that was asked for, of the file whose tag was compared.
  claim before http.BodyWriter.set_range(_, first, upto, size) {
    last look_up(_, viewer, name) returned (named, surveyed)
      and size == surveyed.size
      and last range_header.portion_for(request, "\"{named.sha256}\"", size) returned :part(part)
      and (first, upto) == (part.offset, part.end())
  }

  // Each chunk comes from a block that has that file's checksum for it, and starts where the last
  // one ended.
  claim before http.BodyWriter.add(writer, chunk) {
    last look_up(_, viewer, name) returned (_, surveyed)
      and last range_header.portion_for(_, _, _) returned asked
      and last storage.read(_, _, block) returned some(bytes)
      and is_next_chunk(surveyed, block, bytes, chunk, asked.start() + writer.size_so_far)
  }

  (entry, survey) = look_up(database.state(), viewer, name)
  tag = "\"{entry.sha256}\""
  portion = range_header.portion_for(request, tag, survey.size)
  if portion is :outside { return out.send(bad_range(request, survey.size)) }

  head = http.download(name, []).header("accept-ranges", "bytes").header("etag", tag)
  var upload = copy entry.upload
  out.send_with(head, body => {
    wanted = if portion is :part(part) {
      body.set_range(part.offset, part.end(), survey.size)
      part
    } else {
      body.set_length(survey.size)
      ByteRange { offset: 0, length: survey.size }
    }

    // Only a whole block can be checked, so it reads all of each one that has a wanted byte.
    while body.size_so_far < wanted.length {
      next = wanted.offset + body.size_so_far
      index = next / block_bytes
      block = survey.block_range(index)
      found = storage.read(viewer, upload, block) catch Unreadable(failure) {
        record_damage(caller, entry, edit body)
        fail failure.cause
      }

      if found is some(bytes) {
        if sha256.sha256(bytes) != survey.blocks[index].sha256 {
          record_damage(caller, entry, edit body)
          fail error.other("a stored file is damaged")
        }

        body.add(bytes[next - block.offset..min(wanted.end(), block.end()) - block.offset])
        continue
      }

      // The upload has gone. If the same file was sent again in its place, carry on from that.
      successor = viewer.entry(database.state(), name)
      if successor.sha256 != entry.sha256 {
        body.add_now([])  // Once the headers have gone, a failure breaks the download off.
        fail error.conflict("the file has been replaced")
      }

      upload = successor.upload
    }
  })
}

spec fn is_next_chunk(survey: Survey, block: ByteRange, bytes: [u8], chunk: [u8], at: Int) -> Bool {
  block.offset % block_bytes == 0
    and survey.blocks.get(block.offset / block_bytes)?.sha256 == sha256.sha256(bytes)
    and block.offset <= at
    and at - block.offset + chunk.size <= bytes.size
    and chunk == bytes[at - block.offset..at - block.offset + chunk.size]
}

fn bad_range(request: Request, file_bytes: Size) -> Response {
  refusal = error.new(416, "the range has none of the file's bytes", code: "bad_range")
  http.coded_errors(request, refusal).header("content-range", "bytes */{file_bytes}")
}

// This is saved before the download breaks off, so the tester's next declaration sees it. Another
// site can't set it off, since no cookie signs a caller in.
fn record_damage(caller: SignedIn<Text>, entry: Entry, edit body: http.BodyWriter) {
  http.any_write_in_read(edit body, _ => as_cleanup(() => {
    database.change(caller, (state, tx) => {
      tx.allow_when_full()
      damage.record(edit state, access.tester_in(state, tx), entry)
    })
  })) catch failure {
    Log.line("couldn't record that a stored file is damaged: {failure}")
  }
}

fn look_up(state: State, viewer: Viewer, name: Str) -> (Entry, Survey) {
  entry = viewer.entry(state, name)
  (entry, viewer.survey(state, entry.upload) else panic("an entry's upload has a survey"))
}
