# Notes

## What must always hold
1. A file that's missing from a finished upload counts as a variant. One that's missing from an unfinished upload is unknown, and is never evidence for or against a variant or a line.
2. An explanation's counts are exact, as are an entry's for every line in it, and each names every server that contradicts it.
3. A better explanation or entry is never ranked below a worse one, or left out without a word.
4. I download exactly the bytes that were uploaded, ignored lines included.
5. Only the commander decides which lines are ignored, and two files are one variant only if all their other lines are the same.
6. A repeated file is stored once, and a file that was accepted stays until someone replaces or deletes it.
7. Only an incident's responders can see or change what's in it.
8. A line that I'm shown, and each of its neighbors, is in its representative's download at that number, and isn't an ignored one.
9. Asking for context never changes which entries are listed, their order, their counts or their own lines.
10. The commander can let in, shut out or hand command to anyone with an account, whatever their name, and it's only ever that person. Command goes only to a responder.
11. However full the service is, I can make room by deleting, and nothing that I didn't delete is lost.
12. A ranking within README.md's limits doesn't run out of memory.

## Other rules
These are the ones that neither SPEC.md nor README.md gives.

### People
- Account names that differ only in case are one name.
- An outsider gets 404 for an incident, and a responder gets 403 for what only the commander may do.
- Nobody is asked before they're let in or handed command. A commander has to hand over command before they can be removed.
- Someone who commands 100 incidents can't open another, but can still be handed one. So a stranger can use up someone's 100, and one account can store more than 100 GiB by handing incidents over.

### Servers and files
- A server is added by its first upload or label, and is `unknown` until it's labeled. Its label can change at any time.
- A server's name is up to 253 letters, digits and any of `-_.:`, doesn't start with a dot, and is case-sensitive. A title is up to 1,000 bytes, and isn't blank.
- A path is relative to the folder, and is up to 1,024 bytes of UTF-8 with no `..` part or ASCII control character. In a tar, a leading `/` or `./` is dropped. An empty or invalid `?path=` gets 400.
- Sending a path again to an unfinished upload replaces that file.
- A tar that's cut short, or has a bad path or a sparse entry, is refused as a whole.
- A symbolic link is stored as a file that reads "symbolic link to TARGET", and a hard link as a copy.
- Owners, modes, times, directories, devices, pipes, hard links to those and what a link leads to outside the folder aren't kept or compared. So an outage that a `chmod` caused has no explanation. An empty entry whose name ends in `/` is a directory.
- A file that two incidents share is stored once in each, so that neither can learn anything about the other.
- A write that would pass a quota gets 409 and saves nothing.

### Lines and ignore rules
- A line is its bytes up to a line feed, which a file's last line doesn't need. Nothing after the last line feed is a line, so an empty file has none. A file whose lines end in a carriage return alone is one line, and `host = *` can hide all of it.
- A byte order mark is part of the first line, so a rule misses that line. No rule applies to a file that has a NUL byte, as a UTF-16 one does.
- A rule's `line` is one line of up to 1,024 bytes. Spaces around a line or its pattern don't affect a match, so an empty pattern ignores blank lines. In a path's pattern, `*` also matches `/`.
- An ignored line is left out altogether, so a file that has it and one that doesn't are the same variant. The other lines' order, spaces and endings all count. An empty file, or one whose lines are all ignored, isn't missing.

### Rankings
- A ranking is worked out when it's asked for, so it never lags behind the uploads, and a new ignore rule applies to earlier uploads too.
- If the failing and healthy servers have just two variants of a path, only the one that points to failing is listed as a single.
- A server that's known to lack one half of a pair doesn't have the pair, even if the other half is unknown.
- Singles that tie are in the order of their paths. Pairs that tie keep their order for as long as the incident doesn't change.
- Names, paths and lines sort by their bytes. The least line that orders tied entries may be one that isn't shown.
- `/lines` for a path that only `unknown` servers have gives an empty list, and not 404.
- An incident within its quotas can still get 504, as with near 1 GiB of text under many rules that have no rare word, or if rules for different paths give one large file hundreds of different sets of patterns.

### Deleting
- A deleted incident or server is out of reach at once, but its files may stay in the data folder for a day. While memory is full, large contents may stay longer and count in `usage`, until deleting has made room to remove them.
- The reply that's kept for an `Idempotency-Key` may have a title, a rule or a server's name, which can then stay in the data folder for two days. A repeat changes nothing.
- A server of over 256 files is cleared in several steps before its `DELETE` replies. An upload or a label for that name gets 503 meanwhile, or just after a crash in the middle of one.
- If memory is full while deleted files are being cleared, an upload first waits up to 10 s for the room.
