# Reviews

## 2027-01-08, of e7ae6e6

I found two bugs. Neither loses data or shows a client what isn't theirs.

### Bugs

**1. Declaring a file gets 500 if similar files take over 10 seconds to tell apart, and the sending
script then can't store it.**

- Input, in any of three forms. A client with the default quota uploads these builds, and then posts
  the first one's checksum and size to `/challenges` under a new name.
  - 9,990 builds of 256 KiB. Each has the same 240 KiB of random bytes, and then 16 KiB of zeros
    with its own 16-byte licence number in the middle. With 9,000 it got 201, in up to 9.7 s.
  - 49 builds of 256 MiB. Each 64 KiB has 60 KiB of random bytes that the builds share, and then
    4 KiB of one fill byte, which is different in each build. With 33 it got 201, in 7.5 s.
  - Three such builds of 8 GiB, filled with 0x00, 0xCC and 0xFF. With two it got 201, in 7 to 9 s.
- Right answer: 201 with a challenge, or at worst 200 `{"next": "upload"}`. Those are the replies
  that README.md gives, and the files are within every limit. NOTES.md says only that this search
  takes about a second for each GiB.
- What it did: after 10 s, on every try, 500 `unsure`, "this needs more CPU time than a request's
  limit of 250 ms". With the first two inputs I also ran client/send.py, which printed that and
  stored nothing. A plain `PUT` still works. A slower machine will need fewer builds.

**2. If a stored file is there but can't be opened, sending it again doesn't mend it, and similar
files can't be sent again either.** This takes a slip by an operator, or a damaged folder.

- Input: upload two different files of 1 MiB as x and y. Move x's file out of DATA/files and leave
  a link to it, with `MORE_DATA` unset. Or put a folder in its place, or a link to itself. Download
  x, which gets 500. Then send x again with client/send.py.
- Right answer: the declaration gets `{"next": "upload"}`, and the script uploads and mends x, as it
  does if the file is removed or cut short. See rule 9 in NOTES.md, and "a stored file that gives a
  disk error counts as missing". README.md promises that reply for a similar file's bytes too.
- What it did: the declaration got 500 `internal`, the script stopped, and x stayed broken. With the
  folder there, sending the undamaged y under a new name got 500 too. A plain `PUT` mends x.

### For the owner to decide

README.md or NOTES.md names each of these gaps. I tried them, and they could hurt a user.

- **A skip can replace a good copy with a damaged one.** a.exe had one byte damaged, which no
  download had met. b.exe was a later full upload of the same file, and downloaded whole. Sending
  b.exe again printed "skipped". The good copy was then deleted, and b.exe's download broke off.
- **Starting with an old store can destroy pieces that were received since.** The upload had expired
  by the old store's date, so its bytes were deleted, and not set aside. With the newer store put
  back, `received` was the full size, and the finish got 422. Rules 8 and 11 read as if that can't
  happen. By default, any backup that's a week old would do it to an upload that's still going.
- **A different file can pass a challenge,** and the tester then has the declared file in its place.
  A stored 250 KB build with one byte patched and 300 KB added passed 44 times in 100. An 8 MiB one
  with a page changed passed 99 times if it wasn't stored, and never if it was.
- **Padding whose pattern is over 16 bytes counts as content.** For a public file with 64 KiB of
  content and 8 MiB of a 32-byte pattern, the pattern alone passed 82 times in 100. With a 16-byte
  pattern it never did.
- **A revoked key's download can finish.** One that read nothing for 20 s after its key was revoked
  then got all 200 MiB. One that waited 45 s was cut off.
- **The clock may still tell a little.** slow/timing.py passed, with 38, 39 and 38 of 60 guessed
  right. But all three medians were higher when the other client had the file, as the last author
  also saw: 22 against 17 ms after the upload, 47 against 27 during housekeeping, and 21 against 16
  after the deletion. One run can't tell that from noise.

### What else I tried, and found right

- 961 `Range` headers against a model, with block edges, signs and numbers of 50 digits. Odd
  conditions, HEAD, ranges of an 8 GiB file, and a download that crawled for 150 s.
- README.md's curl commands, with the file unchanged, replaced, shorter, empty and gone.
- Some 35 odd names through a skip, a download, an upload and paging. Odd paths, quotas and offsets,
  and bodies that were cut short or wrongly framed.
- Another client, an operator and a stranger on a client's files, uploads and challenges. Sixteen
  answers, eight pieces and four sending scripts at once. A piece that stalls while it's dropped.
- Nine testers of three clients uploading, skipping, deleting and fetching ranges of the same files,
  through 30 kills of the server. Nothing was lost or wrong, and the contracts' ends emptied the disk.
- Stored files that were changed, cut short, lengthened or removed. A store that was cut short or
  restored, and a second server on the same data.

I didn't try a full disk or a real power loss.
