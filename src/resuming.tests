// Downloads of part of a file, and the tag that makes it safe to resume one.
import server/scenarios { Reply, TestClient, kill, start, wait }
import ./samples { checksum, noise, with_byte_changed }
import ./scenes { skip, stored_files, tester_of, upload, with_server }

with scenarios

const path = "/files/a.exe/content"

const date = "Fri, 01 Jan 2100 00:00:00 GMT"

fn tag_of(tester: TestClient) -> Text { tester.get(path).header("etag") }

test "a file's tag changes with its bytes, and with nothing else" {
  with_server(() => {
    (acme, bolt) = (tester_of("acme"), tester_of("bolt"))
    installer = noise(20_000)
    for tester in [bolt, acme] { _ = upload(tester, "a.exe", installer) }
    tag = tag_of(acme)
    expect tag == "\"{checksum(installer)}\""

    wait(1m)
    expect stored_files().size == 1
    kill()
    start([])
    expect tag_of(acme) == tag
    expect skip(acme, "a.exe", installer).status() == 201 and tag_of(acme) == tag
    expect upload(acme, "a.exe", installer).status() == 201 and tag_of(acme) == tag

    _ = upload(acme, "a.exe", with_byte_changed(installer, 5))
    expect tag_of(acme) != tag
  })
}

fn get_range(tester: TestClient, range: Str) -> Reply {
  tester.with_header("Range", range).get(path)
}

fn expect_whole(reply: Reply, file: [u8]) {
  expect reply.status() == 200 and reply.bytes() == file
  expect not reply.header_text.lower_ascii().contains("content-range")
  expect reply.header("accept-ranges") == "bytes"
}

fn expect_part(reply: Reply, file: [u8], first: Int, last: Int) {
  expect reply.status() == 206 and reply.bytes() == file[first..=last]
  expect reply.header("content-range") == "bytes {first}-{last}/{file.size}"
  expect reply.header("content-length") == "{last - first + 1}"
  expect reply.header("accept-ranges") == "bytes"
}

fn expect_outside(reply: Reply, file_bytes: Int) {
  expect reply.status() == 416 and reply.text_at("error") == "bad_range"
  expect reply.header("content-range") == "bytes */{file_bytes}"
}

// The scene is given Acme's tester, and the 4 MiB that it has uploaded as a.exe.
fn with_installer(scene: fn(TestClient, [u8])) {
  with_server(() => {
    (acme, installer) = (tester_of("acme"), noise(4_194_304))
    _ = upload(acme, "a.exe", installer)
    scene(acme, installer)
  })
}

test "a range gets just its bytes, with the whole file's tag" {
  with_installer((acme, installer) => {
    (whole, part) = (acme.get(path), get_range(acme, "bytes=1000-1999"))
    expect_whole(whole, installer)
    expect_part(part, installer, 1_000, 1_999)
    expect part.header("etag") == whole.header("etag")
    expect_part(get_range(acme, "bytes=0-0"), installer, 0, 0)
  })
}

test "a range may be open, count from the end, or overhang the file" {
  with_installer((acme, installer) => {
    for (range, first) in [
      ("bytes=3000000-", 3_000_000),
      ("bytes=3000000-9999999", 3_000_000),
      ("bytes=-500", 4_193_804),
      ("bytes=-9999999", 0),
    ] {
      expect_part(get_range(acme, range), installer, first, 4_194_303)
    }
  })
}

test "a range that has none of the file's bytes is refused" {
  with_installer((acme, _) => {
    for range in ["bytes=4194304-", "bytes=-0"] {
      expect_outside(get_range(acme, range), 4_194_304)
    }

    _ = upload(acme, "a.exe", "")
    for range in ["bytes=0-", "bytes=0-0", "bytes=-1"] { expect_outside(get_range(acme, range), 0) }
    expect acme.with_header("Range", "bytes=0-").get("/files/b.exe/content").status() == 404
  })
}

test "an odd range is ignored, and so is one that has a condition" {
  with_installer((acme, installer) => {
    for range in ["bytes=0-9,20-29", "bytes=9-0", "bytes=x", "items=0-9"] {
      expect_whole(get_range(acme, range), installer)
    }

    for (header, value) in [
      ("If-Match", `"x"`),
      ("If-Unmodified-Since", date),
      ("If-Range", date),
    ] {
      expect_whole(get_range(acme.with_header(header, value), "bytes=0-9"), installer)
    }
  })
}

test "a download resumes after a restart, and starts again once its file is replaced" {
  with_installer((acme, installer) => {
    tag = tag_of(acme)
    resuming = acme.with_header("If-Range", tag)
    scenarios.send_sigterm()
    start([])
    expect_part(get_range(resuming, "bytes=1048576-"), installer, 1_048_576, 4_194_303)

    next_build = noise(4_194_304, seed: 2)
    _ = upload(acme, "a.exe", next_build)
    for range in ["bytes=1048576-", "bytes=4194304-"] {
      reply = get_range(resuming, range)
      expect_whole(reply, next_build)
      expect reply.header("etag") != tag
    }
  })
}
