# Skipping uploads with proof

An HTTP file store for testers who work for competing clients. A tester can skip a repeat upload by
declaring the file's checksum and passing a spot check of its bytes, but only if their client or the
public collection already has that file. Full uploads share storage behind the scenes, and no reply
shows whether they do.

## Running it

    stet build
    OPERATOR_TOKENS=olga:[REDACTED] tmp/main

`OPERATOR_TOKENS` has comma-separated `name:token` pairs. `HOST` and `PORT` default to
127.0.0.1:8080, and `DATA` to the folder data/. `HOUSEKEEPING_DELAY` is 30m by default, and is the
shortest wait before an upload is compared with others, or a file that was shared is deleted. In another shell, with curl, jq and Python:

    URL=http://127.0.0.1:8080
    OPERATOR='Authorization: Bearer [REDACTED]'
    ACME=$(curl -s $URL/clients -H "$OPERATOR" --json '{"name": "Acme"}' | jq -r .id)
    export TOKEN=$(curl -s $URL/clients/$ACME/keys -H "$OPERATOR" --json '{"tester": "Asha"}' | jq -r .token)

    client/send.py $URL tmp/main setup.exe            # prints "uploaded"
    client/send.py $URL tmp/main again.exe            # prints "skipped"
    curl -s $URL/usage -H "Authorization: Bearer $TOKEN"
    curl -s -X DELETE $URL/clients/$ACME -H "$OPERATOR"

## Routes

Callers send a bearer token. A tester's key acts for one client.

| Who | Route | What it does |
|-|-|-|
| Operator | `POST /clients` | Opens a contract, given `name` and optionally `quota_bytes` |
| | `GET /clients` | Lists the clients and their usage |
| | `DELETE /clients/:client` | Ends a contract, removing its files and keys |
| | `POST /clients/:client/keys` | Issues a key, given `tester`. Its `token` is shown once |
| | `GET /clients/:client/keys` | Lists the keys |
| | `DELETE /clients/:client/keys/:id` | Revokes a key |
| | `PUT /public/:name`, `DELETE /public/:name` | Publishes the body as a file, or withdraws it |
| Either | `GET /public` | Lists the public collection |
| Tester | `PUT /files/:name` | Uploads the body in full, replacing any file of that name |
| | `POST /challenges` | Asks to skip an upload |
| | `POST /challenges/:id/answer` | Answers a challenge |
| | `GET /files`, `GET /files/:name` | Lists the client's files, or describes one |
| | `GET /files/:name/content` | Downloads a file |
| | `DELETE /files/:name` | Deletes a file |
| | `GET /usage` | Gives `files`, `bytes` and `quota_bytes` |
| Anyone | `GET /healthz` | Says whether the server is ready |

A list has `items` and `next`, and takes `?from=NEXT&limit=100`. An error has `error` and `message`.

## Skipping an upload

1. Post `{"name": "setup.exe", "sha256": "…", "size": 123}` to `/challenges`.
2. If the reply is 200 `{"next": "upload"}`, upload the file in full. Otherwise it's 201
   `{"next": "answer", "id": "…", "ranges": [{"offset": 0, "length": 123}], "expires_at": "…"}`.
3. Take the SHA-256 of the id's text followed by each range's bytes, in order. Post it in hex as
   `{"sha256": "…"}` to `/challenges/:id/answer`.

| The answer gets | Meaning |
|-|-|
| 201 | The client now has the file under that name |
| 403 `wrong_answer` | Nothing was granted |
| 409 `file_gone` or `over_quota` | The answer was right, but the file or the room for it has gone |
| 404 | The challenge has been answered, has expired, or is another key's |

The ranges are 32 random 4 KiB pages that aren't padding, and more where needed, so that each
similar file of the client's or the public collection's differs at one of them. It's a spot check:
a copy that differs in a few bytes, and isn't stored there, can pass.

## What's proved

These trust sign-in and the server library's store.

- While a contract runs, only that client's own testers can add, replace or remove its files.
- Every file in a collection comes from a full upload, or else uses up one of its maker's challenges
  and is one that their client or the public collection had at that moment.
- Judging an answer removes the challenge. Only the expected answer, in time, grants the file, and a
  refusal changes nothing else. Working out the expected answer is only tested.
- A declared checksum and size are found exactly when the client or the public collection has them.
- The random sample has only pages that were marked as content, and 32 of them if there are that
  many. Recognizing padding, and that no page comes twice, are only tested.
- The sharing job moves an upload only to a file of the same size that it has read and found equal
  at every offset, and changes no client's list of files. Reading a range from disk is only tested.
- A contract that ends leaves no files, and an upload is kept while anyone has a claim on it.

## What's checked at run time

- Each block of a download has the SHA-256 that it had when it was uploaded.
- Only an operator changes contracts, keys and public files.
- A contract that ends leaves no keys.

## What's only tested

- No reply, header, range or usage figure depends on whether another client has the same file or a
  similar one, and no client can read another's files.
- A similar stored file never passes a challenge, unless it begins with the whole declared file.
- Quotas, answers sent at the same time, and uploads under crashes, power losses and a full disk.
- The built server, in test/. The scripts in slow/ try an 8 GiB file and a client with 10,000 files.

Clients share one disk. If it fills up, uploads get 507, and how soon that happens depends on how
much is shared, so keep room for the sum of the quotas. Comparing files happens after the reply, but
its load on the disk isn't hidden.

The bytes are in DATA/files, which the store's own backups leave out, so back up all of DATA at one
moment. Each start deletes any file there that the store doesn't know.
