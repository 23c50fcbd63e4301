# Notes

## Open questions
- **Who signs in?** The spec doesn't say. Here an operator opens each client's contract and issues
  keys. A key acts for one client, so a tester who works for three clients has three keys.
- **What is a claim?** Here it's a name in a client's list of files. An upload or a passed challenge
  makes one, and any of that client's testers may then download, replace or delete it.
- **Who fills the public collection, and may it be downloaded?** Here only an operator adds to it.
  Testers can list it, but can download a file only once their client has a claim on it.
- **What if a similar file differs only inside padding?** The spec asks both to avoid padding and to
  tell similar files apart. Here telling them apart wins, and that one range is asked for.

## Rules that must always hold
1. Nothing that I'm told, in a reply or a usage figure, depends on what another client has stored.
2. Nobody but my own testers can read or change my files.
3. I can skip an upload only if my own files or the public collection have that file.
4. A challenge can be answered only once, and a wrong or late answer gets me nothing.
5. Knowing a file's padding, or having a similar file, isn't enough to pass a challenge.
6. I get back the bytes that I stored. Uploads share storage only after every byte is compared.
7. When my contract ends, all of my claims go, and nobody else's do.
