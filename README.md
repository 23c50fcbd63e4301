# Skipping uploads with proof

An HTTP file store for testers who work for competing clients. A tester can skip a repeat upload by
declaring the file's checksum and passing a spot check of its bytes, but only if their client or the
public collection already has that file. Full uploads share storage behind the scenes, and no reply
says whether they do.

## Running it

    stet build
    OPERATOR_TOKENS=olga:[REDACTED] tmp/main

`OPERATOR_TOKENS` has comma-separated `name:token` pairs. `HOST` and `PORT` default to
127.0.0.1:8080, `DATA` to the folder data/, `HOUSEKEEPING_DELAY` to 30m and `UNFINISHED_LIFETIME` to
7d. The last two are explained below. In another shell, with curl, jq and Python:

    URL=http://127.0.0.1:8080
    OPERATOR='Authorization: Bearer [REDACTED]'
    ACME=$(curl -s $URL/clients -H "$OPERATOR" --json '{"name": "Acme"}' | jq -r .id)
    export TOKEN=$(curl -s $URL/clients/$ACME/keys -H "$OPERATOR" --json '{"tester": "Asha"}' | jq -r .token)

    client/send.py $URL tmp/main setup.exe            # prints "uploaded"
    client/send.py $URL tmp/main again.exe            # prints "skipped"
    curl -s $URL/usage -H "Authorization: Bearer $TOKEN"
    curl -s -X DELETE $URL/clients/$ACME -H "$OPERATOR"

## Routes

Callers send a bearer token. A tester's key acts for one client.

| Who | Route | What it does |
|-|-|-|
| Operator | `POST /clients` | Opens a contract, given `name` and optionally `quota_bytes` |
| | `GET /clients` | Lists the clients and their usage |
| | `DELETE /clients/:client` | Ends a contract, removing its files, unfinished uploads and keys |
| | `POST /clients/:client/keys` | Issues a key, given `tester`. Its `token` is shown once |
| | `GET /clients/:client/keys` | Lists the keys |
| | `DELETE /clients/:client/keys/:id` | Revokes a key |
| | `PUT /public/:name`, `DELETE /public/:name` | Publishes the body as a file, or withdraws it |
| Either | `GET /public` | Lists the public collection |
| Tester | `PUT /files/:name` | Uploads the body in full, replacing any file of that name |
| | `POST /uploads` | Begins an upload in pieces, or finds the same one |
| | `PUT /uploads/:id?offset=N` | Adds the body as a piece |
| | `POST /uploads/:id/finish` | Makes the upload a file, as a full upload does |
| | `GET /uploads`, `GET /uploads/:id` | Lists the client's unfinished uploads, or describes one |
| | `DELETE /uploads/:id` | Drops an unfinished upload |
| | `POST /challenges` | Asks to skip an upload |
| | `POST /challenges/:id/answer` | Answers a challenge |
| | `GET /files`, `GET /files/:name` | Lists the client's files, or describes one |
| | `GET /files/:name/content` | Downloads a file, or a range of it |
| | `DELETE /files/:name` | Deletes a file |
| | `GET /usage` | Gives `files`, `bytes` and `quota_bytes` |
| Anyone | `GET /healthz` | Says whether the server is ready |

A list has `items` and `next`, and takes `?from=NEXT&limit=100`. An error has `error` and `message`.
An upload, its beginning, a piece, a finish, an answer, or the deletion of a file or an upload gets
400 if it has `If-Match`, `If-None-Match` or `If-Unmodified-Since`. So does an upload or a piece
that has any `Content-Encoding` but `identity`.

## Skipping an upload

1. Post `{"name": "setup.exe", "sha256": "…", "size": 123}` to `/challenges`.
2. If the reply is 200 `{"next": "upload"}`, upload the file in full. Otherwise it's 201
   `{"next": "answer", "id": "…", "ranges": [{"offset": 0, "length": 123}], "expires_at": "…"}`.
3. Take the SHA-256 of the id's text followed by each range's bytes, in order. Post it in hex as
   `{"sha256": "…"}` to `/challenges/:id/answer`.

| The answer gets | Meaning |
|-|-|
| 201 | The client now has the file under that name |
| 403 `wrong_answer` | Nothing was granted |
| 409 `file_gone` or `over_quota` | The answer was right, but the file has gone or been found damaged, or there's no room |
| 404 | The challenge has been answered, has expired, or is another key's |

The ranges are 32 random 4 KiB pages that aren't padding, and more where needed, so that each
similar file of the client's or the public collection's differs at one of them. It's a spot check:
a copy that differs in a few bytes can pass, unless it was stored there when the challenge was made
and is similar, as NOTES.md defines that. So a small file's patched copy, with much added, may pass
even if it's stored. For a 250 KB installer with 300 KB added, that's about half the time.

**A declaration gets `{"next": "upload"}` if its similar files add up to over 12 GiB,** since telling
them apart would take too long. Only the declared file's 256 KiB blocks of content are counted, once
for each similar file that differs in them. Eight of those are tried first, evenly spread, and a
file that differs clear of padding in any of the eight counts as one block. So the limit is met by
builds that differ all through, but only in their padding. Of those, 49 of 256 MiB or two of 8 GiB
get a challenge, which took up to 8 seconds. The clock and the machine's load make no difference.

## Sending a file in pieces

1. Post the same `name`, `sha256` and `size` to `/uploads`. The 201 has those, `id`, `expires_at`
   and `received`, which is 0. If the client has already begun that upload, it gets 200 with it.
2. Put each piece to `/uploads/:id?offset=N`, where N is `received`. A piece counts whole or not at
   all, and of two for one offset, the first to arrive whole counts. The 200 has the upload.
3. Post to `/uploads/:id/finish`. The server reads the whole file first, which took 35 seconds for
   8 GiB. The 201 has the file, and the upload's id then gets 404.

| Step | Refusal | Meaning |
|-|-|-|
| 1 | 400 | A value is bad, or the size is over 8 GiB |
| | 409 `over_quota` | The file wouldn't fit |
| | 429 `too_many_uploads` | The client would have over 100 unfinished, or their sizes would pass its quota |
| 2 | 413 | The piece is over 64 MiB |
| | 409 `wrong_offset` | N isn't `received` |
| | 400 | The piece is empty, or would pass `size` |
| 3 | 409 `incomplete` or `over_quota` | Bytes are still to come, or there's no room now. The upload stays |
| | 422 `wrong_checksum` | The bytes on the disk are missing or aren't those declared. The upload is dropped |

Any of the client's testers may carry on with an unfinished upload. It isn't a file, so it isn't in
`/files` or `/usage`, can't be skipped onto, and holds up no other upload or skip. It expires
`UNFINISHED_LIFETIME` after it began or last took a piece. When it expires or is dropped, or its
contract ends, its bytes leave the disk within a minute.

client/send.py sends a file of over 8 MiB in pieces of that size, if it can't skip it. Run again, it
carries on. These are its limits:

- **On a steady link of 32 KiB a second or more,** one run stores the file, and sends at most a
  quarter more than its size. A tunnel or a proxy on the way may hold up to 6 MiB of it.
- **After a break it keeps trying for two minutes,** however long the piece had taken. If the link
  comes back, carries the piece for over 20 seconds and breaks again, the two minutes begin again,
  for up to three breaks of one piece. Once they're over, the next failure stops it. So on a link
  that never lets a piece through, it stops within 40 minutes even at the slowest speed.
- **Silence is a break** after 20 seconds in which no byte moves. For a piece's reply, it allows
  seven times the longest that a piece has taken to send on top of that, up to 256 seconds. For the
  finish, it keeps trying another second for each 16 MiB of the file.
- **It gives a challenge two minutes to come.** After that, if the link is alive, it sends pieces.
- **A file that goes whole gets one try.** That's one of 8 MiB or less, or one whose beginning gets
  429 `too_many_uploads`, which leaves the unfinished uploads alone. It stops after a silence of two
  minutes, plus a second for each 32 KiB of the first 8 MiB and for each 16 MiB of the file.

## Resuming a download

A download takes a `Range` header. Its 200 or 206 has `Accept-Ranges: bytes`, and an `ETag` that's
the file's SHA-256 in quotes.

| `Range` | Reply |
|-|-|
| `bytes=A-B`, `bytes=A-`, or `bytes=-N` for the last N | 206 with those bytes, cut to fit the file, and `Content-Range: bytes FIRST-LAST/SIZE` |
| One of those, with none of the file's bytes | 416 `bad_range`, with `Content-Range: bytes */SIZE` |
| Any other, such as several ranges or B below A | 200 with the whole file |

A range is also ignored if it comes with `If-Match`, `If-Unmodified-Since`, or an `If-Range` that
isn't exactly the file's present tag. **Always resume with `If-Range`,** since `curl -C -` alone
joins two files if the first has been replaced. Run this again until it prints `setup.part: OK`:

    fetch() { curl -fsS $URL/files/setup.exe/content -H "Authorization: Bearer $TOKEN" "$@"; }
    if [ -s setup.part ] && [ -s setup.tag ]; then
      fetch -o setup.part -C - -H "If-Range: $(cat setup.tag)"
    else
      fetch -o setup.part --etag-save setup.tag
    fi
    echo "$(tr -d '"' < setup.tag)  setup.part" | sha256sum -c && mv setup.part setup.exe

After a broken transfer, `FAILED` only means that there's more to come. But if curl says "Cannot
resume", or the check fails with nothing left to fetch, the file has been replaced, so delete
setup.part to start over. Keep the check, because curl reports success if the new file happens to be
as long as setup.part, and may report a 416 if that's already whole.

## Mending a damaged file

If a download fails or breaks off because the stored bytes are damaged, missing or unreadable, send
the file again. From then on, that client's declarations of its checksum and size get
`{"next": "upload"}`, until the client has uploaded it in full. Its later skips get that good copy.
Any other name that's still broken is mended by sending the file under that name. A declaration also
gets `{"next": "upload"}` if the challenge needs bytes that can't be read, even a similar file's.

A skip doesn't read the whole file, so **damage that none of the client's downloads has met may
still be skipped onto.** But a name that already has the file keeps its own copy, unless a failed
download has put that in doubt. What other clients have found makes no difference, even in a public
file.

## What a client can still learn

Clients share one machine, so a client's clock can tell it what the replies don't. One rule narrows
that. Housekeeping, which is comparing an upload with others and deleting a file that may have been
shared, waits for a random time of 30 to 60 minutes. An upload that matches nothing is compared with
itself, so that work is the same either way. `HOUSEKEEPING_DELAY` sets the 30 minutes, and 0s turns
the wait off. So timing calls straight after an upload or a deletion no longer shows whether another
client has the file. These still can:

- **Watching for hours.** A spare copy is deleted only if someone else had the file, and a deleted
  file leaves the disk only if nobody else has it. A client that times its calls for the next two
  hours may see that happen, most easily on an idle server, and it can try again and again.
- **Timing its own reads.** Once a file is shared, a download or a challenge may be faster because
  another client has just read it, and it's in the machine's cache.
- **A full or damaged disk.** If it fills up, uploads get 507, and how soon that happens depends on
  how much is shared. Damage to a shared file breaks every holder's download.
- **That others are busy.** Their requests and their housekeeping slow everyone's calls.

If a client mustn't be able to learn even that much, give it a server of its own.

## What's proved

The proofs trust sign-in, the server library's store and SHA-256. They leave these gaps:

- They say nothing about time or a failing disk. A request may still fail or run out of time.
- Most are about the store's records, and the functions that the routes call. That a route saves and
  sends just what those functions decide is only tested.
- Writing, reading and deleting bytes on the disk are only tested. So are working out an upload's
  checksums, recognizing padding, and deciding whether a file fits the quota.

Below, an *upload* is the stored copy that one full upload made. Skips give it more names.

**Other clients' files** (src/privacy.stet)

- Looking up, uploading, deleting or declaring a file, opening or answering a challenge, and asking
  for usage each have the same outcome, or the same refusal, whatever other clients have stored or
  found damaged, and whatever is shared. So does finding the similar files that a challenge tells
  apart.
- So do beginning, describing, adding to, finishing and dropping an unfinished upload, whatever
  unfinished uploads other clients have.
- That takes the store's word for a client's total of bytes. For a list's pages, a download's reply,
  a challenge's ranges and an upload's wait for its turn, it's only tested.
- An upload's size and checksums never change.
- No key can open or answer another key's challenges.

**Who reads and changes a file**

- A tester acts for the client that their key names. Looking up a name finds that client's file or
  nothing, and a list has only that client's files, or for `/public` only public ones.
- A download reads only the upload that has that name in the client's files.
- No request reads a stored file's bytes unless the caller's client or the public collection had it
  just before. The limits in package.stet hold any new route to that too, but wouldn't stop it from
  showing other clients' names and checksums.
- While a contract runs, only that client's own testers can add, replace or remove its files, or
  change its record of damage.

**Downloading a range**

- A 206 names a range that isn't empty and is inside the file.
- A range counts only if the request's `If-Range`, when it has one, is that file's tag.
- The bytes that a download sends are that file's, in order from the range's start, even if the name
  is given to another file meanwhile. That holds because every download checks each block's
  checksum before it sends any of it. The server library breaks off a reply of the wrong length.
- Reading the `Range` header is only tested, and so is that a good range is granted as it was asked
  for. So are sending the tag, when a 416 is sent, and that a 200 has all of the file.

**Sending in pieces**

- While a contract runs, only that client's own testers can begin one of its unfinished uploads,
  have a piece counted, or end it before it expires. That nobody else can touch its bytes on the
  disk is only tested.
- Looking up or listing unfinished uploads finds only that client's, and none that has expired.
- An unfinished upload begins with nothing received. That count never falls, and its name, checksum
  and size never change.
- A piece counts only if its offset is the count of bytes received, and only after a sync to the
  disk. It changes none of the client's files. That the count rises by the piece's true length, and
  that its bytes stay through a crash, are only tested.
- A finish makes a file only if every byte has been received, and the copy that it made has the
  declared checksum and size. It then ends the unfinished upload.
- That a good piece or finish is accepted is only tested.

**Skipping**

- Every file in a collection comes from a full upload, or else uses up an unexpired challenge that
  its maker was given for that name, checksum and size. Their client or the public collection had
  the file at that moment. A challenge never changes once it's open.
- A skip under a name that already has that checksum and size keeps that name's upload, unless the
  client's record of damage has it in doubt.
- Judging an answer removes the challenge, and a refusal changes nothing else. That the removal is
  saved after a wrong answer, so that there's no second try, is only tested.
- Only the expected answer, in time, grants the file. It's refused only if there's no room, or if
  the client can no longer skip that file.
- The expected answer is the SHA-256 of the id and the declared file's bytes at the chosen ranges.
  Saving it with the challenge, and sending those ranges, are only tested.
- A declared file is found exactly when the client or the public collection has a copy that the
  client's record of damage allows. That a challenge is then offered is only tested.
- Recording damage stops that client's skips of the file until it's marked as uploaded again. Every
  copy that the client or the public collection then has is put in doubt, and the mark doesn't let
  the client skip onto those. That a failed download records damage, that a full upload marks it,
  and that nothing else edits the record, are only tested.
- Every challenge asks for at least one page that isn't padding. That it asks for 32 different ones,
  chosen at random, is only tested.
- Having a similar file isn't enough to know the bytes that a challenge asks for, if the client or
  the public collection has that file while the challenge is made. It differs at one of those bytes,
  unless it begins with the whole declared file. That byte is in a page of content, unless the two
  differ only in pages of padding. Keeping clear of padding inside a page is only tested.

**Storage**

- Sharing replaces an upload's file only by a link to another, after their bytes have been read and
  found equal at every offset. The links that a start makes for earlier versions are only tested.
- An upload's record always names the same stored file. Sharing changes no client's list of files.
- A contract that ends leaves no record of its files, its keys, its unfinished uploads or the damage
  that it found. That their bytes then leave the disk is only tested.
- The record of an upload is kept while any client or the public collection has a name for it. That
  its bytes aren't put up for deletion is checked at run time. That a start keeps them is only
  tested.

## What's checked at run time

- Each block of a download has the SHA-256 that it had when it was uploaded.
- Only an operator changes contracts, keys and public files.
- A full upload starts with a file of its own, and only a file that no upload has is put up for
  deletion.

## What's only tested

- No status, header or body that a client is sent differs between two worlds, in one of which
  another client has the same file or a similar one. That client also deletes or replaces the file,
  fails a challenge or ends its contract, answers are right and wrong, and the server crashes or
  loses power.
- The server agrees with a plain model, with any step between a challenge and its answer.
- A download or a skip goes through while a colleague sends the same file again, or removes another.
  A download never gets 404 while its file is being replaced.
- A path can reach every name that a skip can make. An upload, a beginning and a declaration all
  give a bad name 400, and the last two a size over 8 GiB.
- The limit on similar files, and that it bounds the search.
- A request that has a condition or an encoding is refused where it should be, and changes nothing.
- The limits on unfinished uploads, their expiry, and that their bytes leave the disk.
- Pieces and finishes that race each other or a drop, or meet crashes, power losses and a full disk.
  A finished upload replaces, mends and is shared like any other.
- client/send.py over links that are slow, break or fall silent, and when it can't begin an upload.
- Resuming a download with the commands above, over a link that drops or after its file is replaced.
  A range whose file is replaced on the way has none of the new bytes.
- Housekeeping waits, and reads as much for a new file as for one that's shared.
- A client's uploads under way stay within its quota, and don't hold up another's.
- Sending a file again mends a failed download, whenever its bytes were changed, cut short or
  removed, and no reply differs with the damage that another client has found. A file that can't be
  opened or read counts as missing, unless the cause is a passing shortage.
- What a start keeps, sets aside and deletes, after crashes and with a lost or restored store.
  Whichever stores are restored, two clients' equal uploads fare as different files would.
- Quotas, answers sent at the same time, and uploads under crashes, power losses and a full disk.
- The built server, in test/. The scripts in slow/ try an 8 GiB file, whole, in pieces and by
  ranges, a client with 10,000 files, similar builds up to the limit and past it, and links that are
  slow or stay silent. slow/timing.py tries to guess from the clock whether another client has a
  file.

## The disk

Keep room for the public collection and the sum of the quotas, for uploads under way, and for the
files that are waiting to be deleted. Those stay for up to an hour, and clients who keep replacing
all that they have can bring the total to four times their quotas.

**Uploads in pieces can need twice the sum of the quotas on top of that.** A client's unfinished
uploads may be as large as its quota, and a finish copies its upload before it deletes it. Each
piece also takes up to 64 MiB more while it's arriving, so at most 4 GiB for each key.

The bytes are in DATA/files, which the store's own backups leave out, so back up all of DATA at one
moment. The store is the files DATA/state.*.

Each upload has a name of its own in DATA/files, and equal uploads are hard links to one copy. So
restoring the store alone does the same to a file whether or not it's shared. **Copy DATA with a
tool that keeps hard links,** such as `cp -a`, `rsync -aH` or `tar`, or each name takes its own
room. A disk that has no hard links shares nothing. Earlier versions shared a file by its name, and
a start gives those uploads their own links. So after an upgrade, start once with the newest store
before you restore an older one.

- **If the store is missing** and DATA/files has anything in it, the server says so and refuses to
  start, changing nothing. Set `DATA_THERE=1` after the first start, and it also refuses if all of
  DATA is missing, as when a disk isn't mounted.
- **Otherwise a start moves each whole file that the store doesn't know** to DATA/set-aside, and
  prints how many to its log, on standard error. Those are uploads that are newer than a restored
  store, or that a crash kept from being recorded. The server never serves, counts, overwrites or
  deletes them. If you put the newer store back, move them back to DATA/files before you start.
- **A start keeps unfinished uploads,** whose files' names end in `.part`. One that a restored store
  doesn't know is set aside. One that it knows goes by that store's `received` and `expires_at`, so
  it may expire at once, and lose all of its pieces. If it has since been finished, its file is set
  aside, and the upload's own bytes are missing.
- **A start deletes** only ordinary uploads, pieces and links that were cut off midway, and files
  that were waiting to be deleted.
