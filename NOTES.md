# Notes

## Open questions
None.

## Rules that must always hold
"I" am a client, and the testers who hold my keys act for me.

1. Nothing that I'm told, in a reply or a usage figure, depends on another client's files or
   uploads, or on damage that they have found. How long a reply takes isn't part of it, and
   README.md's list is the limit of what I can learn that way.
2. Nobody but my own testers can read or change my files or my unfinished uploads.
3. When my contract ends, all of my claims go, and nobody else's do.
4. I can skip an upload only if my own files or the public collection have that file.
5. A challenge can be answered only once, and a wrong or late answer gets me nothing.
6. Knowing a file's padding, or having a similar file that's stored, isn't enough to pass a
   challenge.
7. A file that I send in pieces appears only once my testers have sent all of its bytes, and they
   have the checksum that I declared.
8. I get back the bytes that I stored. Uploads share storage only after every byte is compared.
9. A 206 has exactly the bytes that its `Content-Range` names. If I resume a download with
   `If-Range`, I never get part of a different file.
10. If my download fails because the stored file is damaged, sending the file again mends it.
    Sending it again never spoils my good copy, unless a failed download has put that in doubt.
11. Restoring a store never costs me a file because another client had the same one. No start
    destroys bytes that I was told were stored and haven't deleted or replaced, with the one
    exception in rule 12.
12. Bytes that I was told were received stay through any crash, until the upload is finished,
    dropped or expired, or my contract ends. A restored store goes by its own `expires_at`, so it
    may expire an unfinished upload and delete its pieces, even those received since it was copied.

## Other rules

### Clients and their files
- A claim is a name in a client's list of files. An upload or a passed challenge makes one, and any
  of that client's testers may then download, replace or delete it.
- A name has 1 to 255 bytes, with no slash, backslash, semicolon or ASCII control character, and
  isn't `.`, `..` or U+FFFD alone. A request to store or publish a file under any other name
  gets 400. One to describe, download, delete or withdraw it gets 404.
- A key has at most 64 requests and 100 challenges open. A challenge lasts five minutes.
- The public collection has no quota. A tester can download a public file only once their client has
  a claim on it, and withdrawing the file leaves those claims alone.

### Headers
- Uploads, answers, beginnings, pieces and finishes ignore the `Idempotency-Key` header. After a
  lost reply, look at the file or the unfinished upload.
- An upload, its beginning, a piece, a finish, an answer, or the removal of a file, a public file or
  an upload gets 400 if it has `If-Match`, `If-None-Match` or `If-Unmodified-Since`. So does an
  upload or a piece that has any `Content-Encoding` but `identity`, which may be in capitals. The
  400 names the header, and an empty header counts.
- An ordinary upload gets 400 if its `Content-Range` isn't the whole file. A piece ignores that
  header.

### Challenges
- Failed challenges never lock a tester out, and they may ask for a new one at once.
- An answer may be in capitals. One that isn't 64 hex digits gets 400, and doesn't use up the
  challenge.
- A page is padding if three quarters of it repeat a pattern of up to 16 bytes. A file that's all
  padding, or only some 20 bytes long, always has to be uploaded.
- Two files are similar if their sizes are within 256 KiB, or they have the same 256 KiB block, not
  all padding, at the same offset. So a small file's patched copy, with much added, may pass even if
  it's stored. For a 250 KB installer with 300 KB added, that's about half the time.
- A similar file is told apart at a page of content if it differs at any, and if possible at one
  where it differs clear of any padding and of the page's edges, by some 64 bytes. If it differs
  only inside padding, that one range is asked for. Finding it reads each block that differs, which
  takes about a second for each GiB of them.
- The 12 GiB limit counts the declared file's 256 KiB blocks of content, once for each similar file
  that differs in them. Eight of those are tried first, evenly spread, and a file that differs clear
  of padding in any of the eight counts as one block. The clock and the machine's load make no
  difference.
- A declaration gets `{"next": "upload"}` if it's over that limit, or if its challenge needs bytes
  that can't be read, even a similar file's.

### Uploads
- A client's ordinary uploads under way may together be as large as its quota. One more waits up to
  30 seconds for its turn, and then gets 429 `too_many_uploads`. One that gives no length counts as
  8 GiB, or the whole quota if that's less. Pieces and finishes take no part in those turns.
- An unfinished upload isn't a file, so it isn't in `/files` or `/usage`, can't be skipped onto, and
  holds up no other upload or skip. Any of the client's testers may carry on with it.
- A piece counts whole or not at all. Of two for one offset, the first to arrive whole counts.
- Beginning an upload again gets 200 even if its file no longer fits, and doesn't put off its
  expiry. A change to `UNFINISHED_LIFETIME` reaches an upload at its next piece.
- Unfinished uploads are listed by id. One of an empty file can be finished at once.

### The sending script
- It takes a 408, 502, 503 or 504 for a break, as it does a dropped or silent link.
- The two minutes count from the break, however long the piece had taken. They begin again only if
  the link carries the piece for over 20 seconds before its next break. Once they're over, the next
  failure stops it. For a finish, it keeps trying another second for each 16 MiB of the file.
- After a silence, it waits twice as long at each further try. For a piece's reply, it also allows
  seven times the longest that a piece has taken to send, up to 256 seconds.
- A file that goes whole leaves the unfinished uploads alone. Its one try stops after a silence of
  two minutes, plus a second for each 32 KiB of the first 8 MiB and for each 16 MiB of the file.
- It stops if its upload is dropped, expires or gets 422. Run again, it starts over.

### Downloads
- A download that's under way can go on for 30 seconds after its key is revoked.
- A download, or a range of one, may break off if its file is deleted or replaced by other bytes.
  It gets 404 only if its name isn't there, or is deleted before any of it has been sent.
- A `Range` is ignored on a HEAD request, with `If-Match` or `If-Unmodified-Since`, or if it or
  `If-Range` is sent twice. So is one that has several ranges, a space or a capital, or that ends
  before it begins. Its numbers may be of any length, and an empty file has no bytes for any range.
- A download ignores `If-None-Match`, and never gets 304 or 412.

### Damage
- A download fails if there's damage anywhere in the 256 KiB blocks that hold its bytes, so a range
  doesn't notice damage elsewhere. The failure puts in doubt every copy of that file that the client
  or the public collection then has. The client never skips onto those, so if it deletes its good
  copy it has to upload again. If the disk takes no writes at all, that failure isn't remembered,
  and the next one is.
- Bytes on the disk count as missing if their file is cut short, or can't be opened or read. A
  shortage of file descriptors or a busy disk gets a 5xx instead, but Stet reports the kernel's
  having no memory for a read as a disk error. An unfinished upload takes pieces even if earlier
  bytes are missing, which only its finish finds out. A finish that meets a disk error or a full
  disk leaves the upload as it was.

### The disk
- A deleted file's bytes wait for housekeeping even when a contract ends. A client's upload that
  hasn't been compared yet goes at once. An unfinished upload's bytes go within a minute when it
  expires or is dropped, or its contract ends.
- A file that's set aside keeps its name, with `.2`, `.3` and so on added if that's taken. It stays
  even when its client's contract ends. A start leaves any folder in DATA/files alone.
