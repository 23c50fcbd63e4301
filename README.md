# Skipping uploads with proof

This is an HTTP file store for testers who upload the same large installers for competing clients.
If a tester's client already has a file, or it's in the public collection that all clients may use,
the tester can skip the transfer by passing a spot check of its bytes, called a challenge. Equal
files share storage behind the scenes, but no reply shows what another client has stored.

## Trying it

An operator builds the server and starts it with a token of their own:

    stet build
    OPERATOR_TOKENS=olga:[REDACTED] tmp/main

The rest runs in another shell, and needs curl, jq and Python 3. The operator opens a contract for a
client, and issues a key to one of its testers:

    URL=http://127.0.0.1:8080
    OPERATOR='Authorization: Bearer [REDACTED]'
    ACME=$(curl -s $URL/clients -H "$OPERATOR" --json '{"name": "Acme"}' | jq -r .id)
    export TOKEN=$(curl -s $URL/clients/$ACME/keys -H "$OPERATOR" --json '{"tester": "Asha"}' | jq -r .token)

The tester sends a file twice, and downloads it. Here the server's own program stands in for an
installer:

    client/send.py $URL tmp/main setup.exe            # prints "uploaded"
    client/send.py $URL tmp/main again.exe            # prints "skipped"
    curl -s $URL/files/again.exe/content -H "Authorization: Bearer $TOKEN" | cmp - tmp/main

| Setting | Default | What it sets |
|-|-|-|
| `OPERATOR_TOKENS` | | The operators, as comma-separated `name:token` pairs |
| `HOST`, `PORT` | 127.0.0.1, 8080 | Where the server listens |
| `DATA` | data/ | The folder for all that it stores |
| `DATA_THERE` | | If it's 1, the server won't start without its data. Set it after the first start |
| `UNFINISHED_LIFETIME` | 7d | How long an upload in pieces lasts after it began or last took a piece |
| `HOUSEKEEPING_DELAY` | 30m | The least wait before files are shared or deleted. The most is twice that |

## For testers

### Sending a file

`client/send.py URL FILE [NAME]` skips the transfer if it can. Otherwise it uploads the file, in
pieces of 8 MiB if it's larger than that. If it stops, run it again, and it carries on.

### Resuming a download

**Always resume with `If-Range`,** since `curl -C -` alone joins two files if the first has been
replaced. Run this again until it prints `setup.part: OK`:

    fetch() { curl -fsS $URL/files/setup.exe/content -H "Authorization: Bearer $TOKEN" "$@"; }
    if [ -s setup.part ] && [ -s setup.tag ]; then
      fetch -o setup.part -C - -H "If-Range: $(cat setup.tag)"
    else
      fetch -o setup.part --etag-save setup.tag
    fi
    echo "$(tr -d '"' < setup.tag)  setup.part" | sha256sum -c && mv setup.part setup.exe

After a broken transfer, `FAILED` only means that there's more to come. But if curl says "Cannot
resume", or the check fails with nothing left to fetch, the file has been replaced, so delete
setup.part to start over. Trust the check over curl, which reports success if the new file is just
as long as setup.part, and may report a 416 if that's already whole.

### Mending a damaged file

If a download fails because the stored bytes are damaged, missing or unreadable, send the file again
under each broken name. The failure goes in your client's own record of damage, and the client can't
skip that file until it has uploaded it in full. Later skips get the good copy. A skip doesn't read
the whole file, so it can give you a copy whose damage none of your client's downloads has met, even
if another client's has.

## For operators

### Room on the disk

Keep room for the public collection, the sum of the quotas, and uploads under way. Deleted files
stay for up to an hour, so clients who keep replacing all that they have can need four times their
quotas. Uploads in pieces can need twice the quotas on top of that, since a finish makes a copy, and
each key's arriving pieces can take another 4 GiB.

### Backing up and restoring

The records, called the store, are in DATA/state.*. The files' bytes are in DATA/files, which the
store's own backups leave out, so **back up all of DATA at one moment.** Equal uploads are hard
links to one copy, so **use a tool that keeps hard links,** such as `cp -a`, `rsync -aH` or `tar`. A
disk without hard links shares nothing.

To restore, stop the server, put back DATA or just the store, and start it. After an upgrade, start
once with the newest store before you restore an older one. A start does the following:

- It refuses to run, and changes nothing, if the store is missing and DATA/files isn't empty.
- It moves each whole file or unfinished upload that the store doesn't know to DATA/set-aside, and
  logs how many on standard error. They're newer than a restored store, or a crash kept them from
  being recorded. The server never serves, counts, overwrites or deletes them. **If you put the
  newer store back, move them back to DATA/files before you start.**
- It keeps the unfinished uploads that the store knows, whose names end in `.part`. Each goes by
  that store's `received` and `expires_at`, so it may expire at once and lose its pieces. If it has
  since been finished, its file is set aside, and the upload's own bytes are missing.
- It deletes only ordinary uploads, pieces and links that were cut off midway, and files that were
  waiting to be deleted.

### What a client can still learn

Clients share one machine, so a client's clock can tell it what the replies don't. To narrow that,
housekeeping, which compares uploads and deletes files that may have been shared, waits a random 30
to 60 minutes. An upload that matches nothing is compared with itself. So timing calls straight
after an upload or a deletion doesn't give another client's file away, but these ways remain:

- **It can watch for hours.** An upload's own copy is freed only if someone else had the file, and a
  deleted file leaves the disk only if nobody else has it. A client that times its calls for two
  hours may see that happen, most easily on an idle server, and it can try again and again.
- **It can time its own reads.** A shared file may be in the machine's cache because another client
  has just read it.
- **It can meet a full or damaged disk.** How soon uploads get 507 depends on how much is shared,
  and damage to a shared file breaks every holder's download.
- **It can see that others are busy,** since their requests and housekeeping slow everyone's calls.

If a client mustn't learn even that much, give it a server of its own.

## Limits

- A file has at most 8 GiB. A client has at most 10,000 files and 1,000 keys, and its quota is 1 TiB
  by default. Every file counts in full, even if it's shared or was skipped.
- A challenge is only a spot check. A copy that differs in a few bytes can pass, unless the client
  or the public collection had it when the challenge was made, and it's similar, as NOTES.md defines
  that.
- A file has to be uploaded if its similar files add up to over 12 GiB, counted as NOTES.md says.
  That limit is met by builds that differ all through, but only in padding, which is bytes that
  repeat a short pattern. Of those, 49 of 256 MiB or two of 8 GiB still get a challenge.

The sending script has limits of its own:

- On a steady link of 32 KiB a second or more, one run stores the file, and sends at most a quarter
  more than its size. A tunnel or a proxy on the way may hold up to 6 MiB of it.
- After a break it keeps trying for two minutes, for up to three breaks of one piece. So on a link
  that never lets a piece through, it stops within 40 minutes.
- It takes 20 seconds of silence for a break, though it allows more for a piece's reply and a
  finish.
- It gives a challenge two minutes to come, and then sends pieces if the link is alive.
- A file that goes whole gets one try. That's one of 8 MiB or less, or one whose beginning gets 429
  `too_many_uploads`.

## Routes

Callers send a bearer token. A tester's key acts for one client.

| Who | Route | What it does |
|-|-|-|
| Operator | `POST /clients` | Opens a contract, given `name` and optionally `quota_bytes` |
| | `GET /clients` | Lists the clients and their usage |
| | `DELETE /clients/:client` | Ends a contract, removing its files, unfinished uploads and keys |
| | `POST /clients/:client/keys` | Issues a key, given `tester`. Its `token` is shown once |
| | `GET /clients/:client/keys` | Lists the keys |
| | `DELETE /clients/:client/keys/:id` | Revokes a key |
| | `PUT /public/:name`, `DELETE /public/:name` | Publishes the body as a file, or withdraws it |
| Either | `GET /public` | Lists the public collection |
| Tester | `PUT /files/:name` | Uploads the body in full, replacing any file of that name |
| | `POST /uploads` | Begins an upload in pieces, or finds the same one |
| | `PUT /uploads/:id?offset=N` | Adds the body as a piece |
| | `POST /uploads/:id/finish` | Makes the upload a file, as a full upload does |
| | `GET /uploads`, `GET /uploads/:id` | Lists the client's unfinished uploads, or describes one |
| | `DELETE /uploads/:id` | Drops an unfinished upload |
| | `POST /challenges` | Asks to skip an upload |
| | `POST /challenges/:id/answer` | Answers a challenge |
| | `GET /files`, `GET /files/:name` | Lists the client's files, or describes one |
| | `GET /files/:name/content` | Downloads a file, or a range of it |
| | `DELETE /files/:name` | Deletes a file |
| | `GET /usage` | Gives `files`, `bytes` and `quota_bytes` |
| Anyone | `GET /healthz` | Says whether the server is ready |

A list has `items` and `next`, and takes `?from=NEXT&limit=100`, with a limit of 1 to 1,000. An
error has `error` and `message`. NOTES.md has the finer rules, such as which names and headers are
refused.

### Skipping an upload

1. Post `{"name": "setup.exe", "sha256": "…", "size": 123}` to `/challenges`.
2. If the reply is 200 `{"next": "upload"}`, upload the file in full. Otherwise it's 201
   `{"next": "answer", "id": "…", "ranges": [{"offset": 0, "length": 123}], "expires_at": "…"}`. The
   ranges are 32 random 4 KiB pages that aren't padding, and any more that tell similar files apart.
3. Take the SHA-256 of the id's text followed by each range's bytes, in order. Post it in hex as
   `{"sha256": "…"}` to `/challenges/:id/answer`.

| The answer gets | Meaning |
|-|-|
| 201 | The client now has the file under that name |
| 403 `wrong_answer` | Nothing was granted |
| 409 `file_gone` or `over_quota` | The answer was right, but the file has gone or been found damaged, or there's no room |
| 404 | The challenge has been answered, has expired, or is another key's |

### Sending a file in pieces

1. Post the same `name`, `sha256` and `size` to `/uploads`. The 201 has those, `id`, `expires_at`
   and `received`, which is 0. If the client has already begun that upload, it gets 200 with it.
2. Put each piece to `/uploads/:id?offset=N`, where N is `received`. The 200 has the upload.
3. Post to `/uploads/:id/finish`, which reads the whole file first. The 201 has the file, and the
   upload's id then gets 404.

| Step | Refusal | Meaning |
|-|-|-|
| 1 | 400 | A value is bad, or the size is over 8 GiB |
| | 409 `over_quota` | The file wouldn't fit |
| | 429 `too_many_uploads` | The client would have over 100 unfinished, or their sizes would pass its quota |
| 2 | 413 | The piece is over 64 MiB |
| | 409 `wrong_offset` | N isn't `received` |
| | 400 | The piece is empty, or would pass `size` |
| 3 | 409 `incomplete` or `over_quota` | Bytes are still to come, or there's no room now. The upload stays |
| | 422 `wrong_checksum` | The bytes on the disk are missing or aren't those declared. The upload is dropped |

### Downloading a range

A download's 200 or 206 has `Accept-Ranges: bytes`, and an `ETag` that's the file's SHA-256 in
quotes.

| `Range` | Reply |
|-|-|
| `bytes=A-B`, `bytes=A-`, or `bytes=-N` for the last N | 206 with those bytes, cut to fit the file, and `Content-Range: bytes FIRST-LAST/SIZE` |
| One of those, with none of the file's bytes | 416 `bad_range`, with `Content-Range: bytes */SIZE` |
| Any other, or one whose `If-Range` isn't exactly the file's tag | 200 with the whole file |

## What's proved

`stet prove` checks the following. The proofs trust sign-in, the server library's store and SHA-256,
and say nothing about time or a failing disk. Most are about the store's records and the functions
that the routes call.

**Privacy**

- Looking up, uploading, deleting or declaring a file, opening or answering a challenge, finding
  similar files, asking for usage and each step of an upload in pieces have the same outcome,
  whatever other clients have stored, are sending or have found damaged. That takes the store's word
  for a client's total of bytes.
- A tester acts for the client that their key names. Their lookups and lists find only its files and
  its unexpired uploads, or for `/public` only public files.
- No request reads a stored file unless the caller's client or the public collection had it just
  before.
- While a contract runs, only the client's own testers change its files, its record of damage or,
  until they expire, its unfinished uploads. No key can open or answer another key's challenges.

**Skipping**

- Every file comes from a full upload, or else uses up an unexpired challenge that its maker was
  given for that name, checksum and size. Their client or the public collection had the file at that
  moment.
- An open challenge never changes. Judging an answer removes it, and a refusal changes nothing else.
- Only the expected answer, in time, grants the file, and it's refused only if there's no room or
  the client can no longer skip that file. That answer is worked out as the SHA-256 of the id and
  the declared file's bytes at the chosen ranges.
- Every challenge asks for at least one page that isn't padding.
- Each similar file that the client or the public collection has while the challenge is made differs
  at a byte that's asked for, unless it begins with the whole declared file. That byte is in a page
  of content, unless the two differ only in pages of padding.
- A declared file is found exactly when the client or the public collection has a copy that the
  client's record of damage allows. Recording damage puts all of their copies in doubt for that
  client, and stops its skips of the file until it's marked as uploaded again. The mark leaves those
  copies in doubt.
- A skip under a name that already has the file keeps that name's copy, unless it's in doubt.

**Sending in pieces**

- An unfinished upload begins with nothing received. That count never falls, and its name, checksum
  and size never change.
- A piece counts only at the offset of the bytes received, and only after a sync to the disk. It
  changes none of the client's files.
- A finish makes a file only if every byte has been received, and its copy has the declared checksum
  and size. It then ends the unfinished upload.

**Downloading**

- A download reads only the copy that has that name in the client's files. It sends that file's
  bytes in order from the range's start, even if the name is given to another file meanwhile. That
  holds because every download checks each block's checksum before it sends any of it.
- A 206 names a range that isn't empty and is inside the file, and is sent only if any `If-Range` is
  that file's tag.

**Storage**

- Sharing replaces a file only by a link to another, after their bytes have been read and found
  equal at every offset. It changes no client's list of files.
- An upload's record always names the same stored file, with the same size and checksums, and is
  kept while any client or the public collection has a name for it.
- A contract that ends leaves no record of its files, keys, unfinished uploads or damage.

Three more rules aren't proved, but are checked on every change. Only an operator changes contracts,
keys and public files. A full upload starts with a file of its own. Only a file that no upload has
is put up for deletion.

## What's only tested

`stet test --scripts` checks the rest. The tests in src/ run the server on a simulated disk and
network, with crashes, power losses, a full disk and requests at the same time. The scripts in test/
run the built program.

- **The routes** save and send just what the proved functions decide, accept good requests, and
  agree with a plain model. They keep to the quotas and other limits, and refuse bad names and
  headers.
- **Privacy** holds for whole replies, including a list's pages, downloads and a challenge's ranges.
  The tests compare two worlds, in one of which another client has the same file or a similar one.
  Housekeeping waits, and one client's uploads don't hold up another's.
- **A challenge** is offered when a file is found, is saved with its answer, and stays used up after
  a wrong one. It asks for 32 different random pages, recognizes padding, and keeps clear of padding
  inside a page.
- **Uploads** get the right checksums. A piece counts by its true length, its bytes outlast a crash,
  and no other client can touch them. Unfinished uploads expire.
- **Downloads** read the `Range` header rightly, and send the tag, a 416 or the whole file when they
  should. They go through while a colleague sends the same file again, and can be resumed as above.
- **Damage** is recorded by a failed download and marked by a full upload, and nothing else edits
  the record. Sending the file again mends it.
- **Bytes on the disk** are written, read and deleted rightly, also when a contract ends. A start
  does what's listed above, even with a restored store or an earlier version's data.
- **The sending script** keeps to its limits over links that are slow, break or fall silent.

The scripts in slow/ are run by hand. They try an 8 GiB file, 10,000 files, the limit on similar
files, slow links at their real speeds, and guessing another client's files by the clock.
