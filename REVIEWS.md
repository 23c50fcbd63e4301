# Reviews

## 2027-01-08, of e7ae6e6

I found two bugs. Neither loses data or shows a client what isn't theirs.

### Bugs

**1. Declaring a file gets 500 if similar files take over 10 seconds to tell apart, and the sending
script then can't store it.**

- Input, in any of three forms. A client with the default quota uploads these builds, and then posts
  the first one's checksum and size to `/challenges` under a new name.
  - 9,990 builds of 256 KiB. Each has the same 240 KiB of random bytes, and then 16 KiB of zeros
    with its own 16-byte licence number in the middle. With 9,000 it got 201, in up to 9.7 s.
  - 49 builds of 256 MiB. Each 64 KiB has 60 KiB of random bytes that the builds share, and then
    4 KiB of one fill byte, which is different in each build. With 33 it got 201, in 7.5 s.
  - Three such builds of 8 GiB, filled with 0x00, 0xCC and 0xFF. With two it got 201, in 7 to 9 s.
- Right answer: 201 with a challenge, or at worst 200 `{"next": "upload"}`. Those are the replies
  that README.md gives, and the files are within every limit. NOTES.md says only that this search
  takes about a second for each GiB.
- What it did: after 10 s, on every try, 500 `unsure`, "this needs more CPU time than a request's
  limit of 250 ms". With the first two inputs I also ran client/send.py, which printed that and
  stored nothing. A plain `PUT` still works. A slower machine will need fewer builds.

**2. If a stored file is there but can't be opened, sending it again doesn't mend it, and similar
files can't be sent again either.** This takes a slip by an operator, or a damaged folder.

- Input: upload two different files of 1 MiB as x and y. Move x's file out of DATA/files and leave
  a link to it, with `MORE_DATA` unset. Or put a folder in its place, or a link to itself. Download
  x, which gets 500. Then send x again with client/send.py.
- Right answer: the declaration gets `{"next": "upload"}`, and the script uploads and mends x, as it
  does if the file is removed or cut short. See rule 9 in NOTES.md, and "a stored file that gives a
  disk error counts as missing". README.md promises that reply for a similar file's bytes too.
- What it did: the declaration got 500 `internal`, the script stopped, and x stayed broken. With the
  folder there, sending the undamaged y under a new name got 500 too. A plain `PUT` mends x.

### For the owner to decide

README.md or NOTES.md names each of these gaps. I tried them, and they could hurt a user.

- **A skip can replace a good copy with a damaged one.** a.exe had one byte damaged, which no
  download had met. b.exe was a later full upload of the same file, and downloaded whole. Sending
  b.exe again printed "skipped". The good copy was then deleted, and b.exe's download broke off.
- **Starting with an old store can destroy pieces that were received since.** The upload had expired
  by the old store's date, so its bytes were deleted, and not set aside. With the newer store put
  back, `received` was the full size, and the finish got 422. Rules 8 and 11 read as if that can't
  happen. By default, any backup that's a week old would do it to an upload that's still going.
- **A different file can pass a challenge,** and the tester then has the declared file in its place.
  A stored 250 KB build with one byte patched and 300 KB added passed 44 times in 100. An 8 MiB one
  with a page changed passed 99 times if it wasn't stored, and never if it was.
- **Padding whose pattern is over 16 bytes counts as content.** For a public file with 64 KiB of
  content and 8 MiB of a 32-byte pattern, the pattern alone passed 82 times in 100. With a 16-byte
  pattern it never did.
- **A revoked key's download can finish.** One that read nothing for 20 s after its key was revoked
  then got all 200 MiB. One that waited 45 s was cut off.
- **The clock may still tell a little.** slow/timing.py passed, with 38, 39 and 38 of 60 guessed
  right. But all three medians were higher when the other client had the file, as the last author
  also saw: 22 against 17 ms after the upload, 47 against 27 during housekeeping, and 21 against 16
  after the deletion. One run can't tell that from noise.

### What else I tried, and found right

- 961 `Range` headers against a model, with block edges, signs and numbers of 50 digits. Odd
  conditions, HEAD, ranges of an 8 GiB file, and a download that crawled for 150 s.
- README.md's curl commands, with the file unchanged, replaced, shorter, empty and gone.
- Some 35 odd names through a skip, a download, an upload and paging. Odd paths, quotas and offsets,
  and bodies that were cut short or wrongly framed.
- Another client, an operator and a stranger on a client's files, uploads and challenges. Sixteen
  answers, eight pieces and four sending scripts at once. A piece that stalls while it's dropped.
- Nine testers of three clients uploading, skipping, deleting and fetching ranges of the same files,
  through 30 kills of the server. Nothing was lost or wrong, and the contracts' ends emptied the disk.
- Stored files that were changed, cut short, lengthened or removed. A store that was cut short or
  restored, and a second server on the same data.

I didn't try a full disk or a real power loss.

## 2027-01-08, a second review, of 0f2acd7

I looked where the review above didn't, and found three more bugs. The first loses data, but only
after an operator starts the server with an older store.

### Bugs

**1. With a restored store, a client loses a file because another client had the same one.**

- Input, in any of three forms. `HOUSEKEEPING_DELAY` is 3s, and a wait for housekeeping is 14 s.
  Acme has uploaded A, of 1 MiB, as a, and its housekeeping is over. Only DATA/state.* is copied or
  put back, with the server stopped.
  - Bolt uploads A as b. Copy the store before its housekeeping, which by default is 30 to 60
    minutes away. Run on through the housekeeping, and then restore the copy.
  - Copy the store. Bolt uploads A as b, and its housekeeping passes. Start with the old store,
    under which Acme deletes a, and wait. Put the newer store back. The copy may be of any age.
  - Bolt uploads A as b. Copy the store before its housekeeping. Acme deletes a, and the server is
    stopped. Start with the old store, and wait, with no requests at all. Put the newer store back.
- Right answer: b downloads whole, since Bolt was told that it was stored, and never deleted or
  replaced it. It does in all three forms if Acme's file is a different one. See rules 1, 6 and 8.
  README.md advises backing up all of DATA at one moment, but it also describes restoring the store
  alone and putting the newer one back, and says that newer uploads are set aside and never deleted.
- What it did: Bolt still has b, but its download gets 500. Nothing was set aside. In the first
  form the bytes stayed on the disk until Acme deleted a. In the other two no copy was left, and in
  the third it was the last start that deleted the only one. Each form did this twice in two tries.

**2. On a slow link that never breaks, the sending script keeps giving up.**

- Input: send 24 MiB of random bytes with client/send.py, through a TCP relay on the loopback
  address that steadily carries 64 KiB a second, which is about 0.5 Mbit/s. Its receive buffer is
  64 KiB. I tried it with the default segment size, and with `TCP_MAXSEG` at 1,400.
- Right answer: "uploaded", after some 385 s. `curl -T` took that long over the same relay, and got
  201. README.md has the script stop only after a break or a silence, and two minutes without
  progress. NOTES.md says that silence is 20 seconds without a byte. Bytes were moving throughout.
- What it did: it printed "timed out" and stopped, after 127 s with the small segments and 230 s
  with the default. Each run gained only one or two pieces. With the small segments the third run
  made the file. With the default, three runs took 749 s, sent 48 MiB, and still hadn't made it.
  A 9 MiB file failed at 32 KiB/s too.
- At 128 KiB/s it finished, but with the default segments it sent 48 MiB. At 256 KiB/s all was well.
- At 50 KiB/s, with one break after 130 s, it stopped at once with "Broken pipe", and never tried
  again. It had sent 6.3 MiB, and `received` was 0.
- A relay lets the sender buffer more than a bare link may, as a local tunnel does. So the speeds at
  which this begins will vary.

**3. While one stored file gives a disk error, no later upload of that file is shared.** It only
wastes disk space.

- Input: `HOUSEKEEPING_DELAY` is 1s. Acme uploads A, of 1 MiB, and its housekeeping passes. Make
  reads of its stored file fail, with `strace -f -p PID -P FILE -e inject=preadv2:error=EIO`. Bolt
  then uploads A under five names.
- Right answer: Bolt's five uploads share one stored file. NOTES.md says that a file that gives a
  disk error counts as missing, and if Acme's file is removed they're shared within 8 s.
- What it did: there were still five copies after two minutes. In another run, the log had each
  comparison failing again and again, and they were shared only once Acme had replaced its file.

### For the owner to decide

NOTES.md names each of these gaps. I tried them, and they could hurt a user.

- **Part of a file is enough, with retries,** since failed challenges never lock a tester out. With
  the first 90% of an 8 MiB public file, I passed in 5 to 66 tries. With 80% it took 72 to 1,637
  tries, and under 6 s. I could then download all of it. This reaches only public files and the
  client's own.
- **Sparse content counts as padding.** A public file had a 4 KiB header, and then 2,047 pages that
  each had 900 random bytes and then zeros. The header alone passed 20 times in 20, and gained the
  other 1.8 MB.
- **A refused upload can outlast its contract.** When I made some syncs fail, uploads got 503 or
  507, and the next start set aside 7 to 25 files. Those stayed after the contract ended.

### What else I tried, and found right

- A client at its full quota of 1 TiB, in 4,096 identical files: a skip, a list, a range, a restart
  and the contract's end each took under a second, and the server used about 210 MiB.
- Ending six contracts of 10,000 files each, and a kill with 53,000 deletions still to do.
- Eight runs of 250 uploads, skips, pieces and deletions, with strace injecting "disk full" or a disk
  error into writes, syncs, renames, truncations or removals. Nothing that was acknowledged was lost.
- Data from three earlier versions (5a28f62, eacf4e0 and dd91079), each killed with work pending.
- DATA/files linked to another disk, which was then missing or empty for a start. Deletions that
  keep failing among good ones. Running out of file descriptors, which recorded no damage.
- Orderly stops during two sends of 400 MiB. A contract ended and a key revoked under an upload.
  A local file that changes under the sending script. Idempotency keys, and odd durations.

I didn't try a disk that was really full, or a real power loss.
