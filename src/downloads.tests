// A download's headers and ranges, and the tag that makes it safe to resume one.
import tasks
import server/scenarios { Reply, TestClient, kill, start, wait, write_file }
import ./samples { checksum, noise, with_byte_changed }
import ./scenes {
  declare, files_in, head_of, issue_key, open_contract, skip, stored_files, tester_of, upload,
  with_server, with_usual_delay,
}
import ./survey { block_bytes }

with scenarios

const path = "/files/a.exe/content"

const date = "Fri, 01 Jan 2100 00:00:00 GMT"

fn tag_of(tester: TestClient) -> Text { tester.get(path).header("etag") }

test "a file's tag changes with its bytes, and with nothing else" {
  with_server(() => {
    (acme, bolt) = (tester_of("acme"), tester_of("bolt"))
    installer = noise(20_000)
    for tester in [bolt, acme] { _ = upload(tester, "a.exe", installer) }
    tag = tag_of(acme)
    expect tag == "\"{checksum(installer)}\""

    wait(1m)
    expect stored_files().size == 1
    kill()
    start([])
    expect tag_of(acme) == tag
    expect skip(acme, "a.exe", installer).status() == 201 and tag_of(acme) == tag
    expect upload(acme, "a.exe", installer).status() == 201 and tag_of(acme) == tag

    _ = upload(acme, "a.exe", with_byte_changed(installer, 5))
    expect tag_of(acme) != tag
  })
}

test "a download's headers can be asked for alone, and from another site" {
  with_server(() => {
    (acme, installer) = (tester_of("acme"), noise(12_392))
    _ = upload(acme, "a.exe", installer)
    reply = acme.call("HEAD", path, "")
    expect reply.status() == 200 and reply.header("content-length") == "{installer.size}"
    expect scenes.download(acme.with_header("sec-fetch-site", "cross-site"), "a.exe") == installer
  })
}

fn get_range(tester: TestClient, range: Str) -> Reply {
  tester.with_header("Range", range).get(path)
}

fn expect_whole(reply: Reply, file: [u8]) {
  expect reply.status() == 200 and reply.bytes() == file
  expect not reply.header_text.lower_ascii().contains("content-range")
  expect reply.header("accept-ranges") == "bytes"
}

fn expect_part(reply: Reply, file: [u8], first: Int, last: Int) {
  expect reply.status() == 206 and reply.bytes() == file[first..=last]
  expect reply.header("content-range") == "bytes {first}-{last}/{file.size}"
  expect reply.header("content-length") == "{last - first + 1}"
  expect reply.header("accept-ranges") == "bytes"
}

fn expect_outside(reply: Reply, file_bytes: Int) {
  expect reply.status() == 416 and reply.text_at("error") == "bad_range"
  expect reply.header("content-range") == "bytes */{file_bytes}"
}

// The scene is given Acme's tester, and the 4 MiB that it has uploaded as a.exe.
fn with_installer(scene: fn(TestClient, [u8])) {
  with_server(() => {
    (acme, installer) = (tester_of("acme"), noise(4_194_304))
    _ = upload(acme, "a.exe", installer)
    scene(acme, installer)
  })
}

test "a range gets just its bytes, with the whole file's tag" {
  with_installer((acme, installer) => {
    (whole, part) = (acme.get(path), get_range(acme, "bytes=1000-1999"))
    expect_whole(whole, installer)
    expect_part(part, installer, 1_000, 1_999)
    expect part.header("etag") == whole.header("etag")
    expect_part(get_range(acme, "bytes=0-0"), installer, 0, 0)
  })
}

test "a range may be open, count from the end, or overhang the file" {
  with_installer((acme, installer) => {
    for (range, first) in [
      ("bytes=3000000-", 3_000_000),
      ("bytes=3000000-9999999", 3_000_000),
      ("bytes=-500", 4_193_804),
      ("bytes=-9999999", 0),
    ] {
      expect_part(get_range(acme, range), installer, first, 4_194_303)
    }
  })
}

test "a range that has none of the file's bytes is refused" {
  with_installer((acme, _) => {
    for range in ["bytes=4194304-", "bytes=-0"] {
      expect_outside(get_range(acme, range), 4_194_304)
    }

    _ = upload(acme, "a.exe", "")
    for range in ["bytes=0-", "bytes=0-0", "bytes=-1"] { expect_outside(get_range(acme, range), 0) }
    expect acme.with_header("Range", "bytes=0-").get("/files/b.exe/content").status() == 404
  })
}

test "an odd range is ignored, and so is one that has a condition" {
  with_installer((acme, installer) => {
    for range in ["bytes=0-9,20-29", "bytes=9-0", "bytes=x", "items=0-9"] {
      expect_whole(get_range(acme, range), installer)
    }

    for (header, value) in [
      ("If-Match", `"x"`),
      ("If-Unmodified-Since", date),
      ("If-Range", date),
    ] {
      expect_whole(get_range(acme.with_header(header, value), "bytes=0-9"), installer)
    }
  })
}

test "a download resumes after a restart, and starts again once its file is replaced" {
  with_installer((acme, installer) => {
    tag = tag_of(acme)
    resuming = acme.with_header("If-Range", tag)
    scenarios.send_sigterm()
    start([])
    expect_part(get_range(resuming, "bytes=1048576-"), installer, 1_048_576, 4_194_303)

    next_build = noise(4_194_304, seed: 2)
    _ = upload(acme, "a.exe", next_build)
    for range in ["bytes=1048576-", "bytes=4194304-"] {
      reply = get_range(resuming, range)
      expect_whole(reply, next_build)
      expect reply.header("etag") != tag
    }
  })
}

test "a range may begin or end at any edge of a block" {
  with_server(() => {
    (acme, installer) = (tester_of("acme"), noise(2 * block_bytes + each(0, 2)))
    _ = upload(acme, "a.exe", installer)
    edges = [0, 1, 2].flat_map(block => [-1, 0, 1].map(step => block * block_bytes + step))
    offsets = edges.filter(offset => 0 <= offset < installer.size)
    for first in offsets {
      for last in offsets.filter(offset => offset >= first) {
        expect_part(get_range(acme, "bytes={first}-{last}"), installer, first, last)
      }
    }
  })
}

test "a range counts only if its headers are exactly right" {
  with_server(() => {
    (acme, installer) = (tester_of("acme"), noise(100))
    _ = upload(acme, "a.exe", installer)
    tag = tag_of(acme)

    // A TestClient can't send a header that's empty, repeated or not UTF-8.
    for lines in [
      "If-Range:",
      "If-Range: *",
      "If-Range: W/{tag}",
      "If-Range: {checksum(installer)}",
      "If-Range: {tag.upper_ascii()}",
      "If-Range: {tag}, {tag}",
      "If-Range: {tag}\r\nIf-Range: \"x\"",
      "If-Range: \"x\"\r\nIf-Range: {tag}",
      "If-Range: {tag}\r\nIf-Match: {tag}",
      "If-Match:",
      "If-Unmodified-Since: {date}\r\nIf-Unmodified-Since: {date}",
      "Range: bytes=20-29",
    ] {
      head = head_of(acme, "GET {path}", "Range: bytes=1-9\r\n{lines}")
      expect_whole(scenarios.write("download", head, 1s)[0], installer)
    }

    sound = head_of(acme, "GET {path}", "Range: bytes=1-9\r\nIf-Range: {tag}")
    garbled = sound.bytes.replace(tag, concat([tag, [0xff]]))
    sent_back = scenarios.write_bytes("garbled", garbled, 1s).bytes()
    expect sent_back.starts_with("HTTP/1.1 200") and sent_back.ends_with(installer)

    cached = acme.with_header("If-None-Match", tag)
    expect_whole(cached.get(path), installer)
    expect_part(get_range(cached, "bytes=1-9"), installer, 1, 9)
    expect_outside(get_range(acme.with_header("If-Range", tag), "bytes=100-"), 100)

    described = acme.with_header("Range", "bytes=1-9").call("HEAD", path, "")
    expect described.status() == 200 and described.header("content-length") == "100"
    expect described.header("etag") == tag
  })
}

test "a range fails, and is remembered, only if one of its blocks is damaged" {
  with_server(() => {
    (acme, installer) = (tester_of("acme"), noise(3 * block_bytes))
    _ = upload(acme, "a.exe", installer)
    resuming = acme.with_header("If-Range", tag_of(acme))
    wait(10s)
    for stored, bytes in files_in("data/files") {
      write_file(stored, with_byte_changed(bytes, block_bytes + 5))
    }

    for first in [0, 2 * block_bytes] {
      last = first + block_bytes - 1
      expect_part(get_range(acme, "bytes={first}-{last}"), installer, first, last)
    }

    expect scenarios.stored_rows("damage").is_empty()
    range = "bytes={block_bytes + 10}-{block_bytes + 19}"
    expect get_range(acme, range).status() == 500
    expect declare(acme, "a.exe", installer).text_at("next") == "upload"

    _ = upload(acme, "a.exe", installer)
    expect_part(get_range(resuming, range), installer, block_bytes + 10, block_bytes + 19)
  })
}

test "whenever a colleague replaces the file, a resumed download has no part of the new one" {
  set_time_limit(5m)
  is_same_file = each(true, false)
  with_usual_delay(() => {
    acme = open_contract("acme")
    (asha, ravi) = (issue_key(acme, "asha"), issue_key(acme, "ravi"))
    (installer, next_build) =
      (noise(600_000), noise(600_000, seed: if is_same_file { 1 } else { 2 }))
    _ = upload(asha, "a.exe", installer)
    resuming = ravi.with_header("If-Range", tag_of(ravi))
    (_, reply) = simulate(
      only: [],
      () => tasks.all(
        () => upload(asha, "a.exe", next_build),
        () => get_range(resuming, "bytes=1000-"),
      ),
    )

    if is_same_file or reply.end is :status(206) {
      expect_part(reply, installer, 1_000, 599_999)
    } else if reply.end is :status(200) {
      expect_whole(reply, next_build)
    } else {
      expect reply.end is :truncated and installer[1_000..].starts_with(reply.bytes())
    }
  })
}
