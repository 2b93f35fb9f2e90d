# Notes

## Open questions about the spec
None.

## What must always hold
1. A file that's missing from a finished upload counts as a variant. One that's missing from an unfinished upload is unknown, and is never evidence for or against anything.
2. An explanation's counts are exact, and it names every server that contradicts it.
3. A better explanation is never ranked below a worse one, or left out without a word.
4. I download exactly the bytes that were uploaded, ignored lines included.
5. Only the commander decides which lines are ignored, and two files are one variant only if all their other lines are the same.
6. A repeated file is stored once, and a file that was accepted stays until someone replaces or deletes it.
7. Only an incident's responders can see or change what's in it.
8. A line that I'm shown is in its representative's download at that number, and isn't an ignored one.
9. An entry's counts are exact for every line in it, and a file that an unfinished upload hasn't sent is never evidence.
10. A better entry is never ranked below a worse one, or left out without a word.
11. Each neighbor of a shown line is in that line's download at its number.
12. Asking for context never changes which entries are listed, their order, their counts or their own lines.
13. The commander can let in, shut out or hand command to anyone with an account, whatever their name, and it's only ever that person. Command goes only to a responder.
14. However full the service is, I can make room by deleting, and nothing that I didn't delete is lost.
15. A ranking within README.md's limits doesn't run out of memory.

## Other rules
- A pair is two variants that a server has together. An explanation may point to either side, so "the healthy servers have both" covers an outage with two separate causes.
- Separating well is the share of all (failing, healthy) pairs of servers that are told apart correctly, less the share that are got backward. So three failing servers weigh as much as three hundred healthy ones.
- Anyone who can reach the service may make an account. Names that differ only in case are one name. Whoever opens an incident commands it, and chooses its responders.
- A file that two incidents share is stored once in each, so that neither can learn anything about the other.
- The quotas are for each incident, so one account may store 100 GiB, and more if it hands incidents over.
- A repeat of an `Idempotency-Key` gets its first reply even after its sender is shut out or the incident is deleted, and changes nothing. The reply may have a title, a rule or a server's name, which can then stay in the data folder for two days.
- A ranking is worked out when it's asked for, so it never lags behind the uploads. An incident within its quotas can still get 504, as with near 1 GiB of text under many rules that have no rare word, or if rules for different paths give one large file hundreds of different sets of patterns.
- A file's owner or mode isn't a difference, and nor is an empty directory or what a link leads to outside the folder. So an outage that a `chmod` caused has no explanation.
- A server is added by its first upload or label, and is `unknown` until it's labeled. Its label can change at any time.
- A server's name is up to 253 letters, digits and any of `-_.:`, doesn't start with a dot, and is case-sensitive.
- Sending a path again to an unfinished upload replaces that file.
- A path is relative to the folder, and is up to 1,024 bytes of UTF-8 with no `..` part or ASCII control character. In a tar, a leading `/` or `./` is dropped.
- A tar that's cut short, or has a bad path or a sparse entry, is refused as a whole.
- A symbolic link is stored as a file that reads "symbolic link to TARGET", and a hard link as a copy. Directories, devices, pipes, hard links to those, owners, modes and times aren't kept or compared. An empty entry whose name ends in `/` is a directory.
- An ignored line is left out altogether, so a file that has it and one that doesn't are the same variant. The other lines' order, spaces and endings all count.
- A line ends at a line feed, so a file whose lines end in a carriage return alone is one line, and `host = *` can hide all of it. A byte order mark is part of the first line, and a UTF-16 file counts as binary, so a rule misses those lines.
- Spaces around a line or its pattern don't affect a match, so an empty pattern ignores blank lines. In a path's pattern, `*` also matches `/`.
- Ignore rules apply to earlier uploads too, but never to a file that has a NUL byte.
- An empty file, or one whose lines are all ignored, isn't missing.
- If the failing and healthy servers have just two variants of a path, only the one that points to failing is listed as a single.
- A server that's known to lack one half of a pair doesn't have the pair, even if the other half is unknown.
- Singles that tie are in the order of their paths. Pairs that tie keep their order for as long as the incident doesn't change.
- In `/lines`, a line is its bytes without the line feed, and the same text at another path is another line. A file's last line needs no line feed, and nothing after the last one is a line. So an empty file has no lines, and nor has one with a NUL byte.
- A server has a line if it's anywhere in its file at that path. It lacks the line if that file doesn't have it or is missing from its finished upload, and is otherwise pending.
- An entry is the lines of one path, apart from ignored ones, that exactly the same failing and healthy servers have. Each side's representative is its supporter whose name sorts first.
- Entries that tie go by path, then failing before healthy, then by their least line, even one that isn't shown. Names, paths and lines sort by their bytes.
- A shown line's neighbors are the `context` nearest lines on each side that aren't ignored, or as many as there are. An ignored line is never shown, and the next nearest takes its place. Blank lines, repeats and the entry's other lines all count. An empty `context=` gets 400.
- `/lines?path=` gets 400 for an empty or invalid path, as `/variants` does. A path that only `unknown` servers have gives an empty list, and not 404.
- An incident that's too large for a ranking to finish gets an error, and never a partial list. README.md gives the limits on time and memory. Where the first falls depends on the machine.
- An outsider gets 404 for an incident, and a responder gets 403 for what only the commander may do. A write that would pass a quota gets 409 and saves nothing.
- Someone who commands 100 incidents can't open another, but can still be handed one. Nobody is asked before they're let in or handed command, so a stranger can use up someone's 100. A commander has to hand over command before they can be removed.
- A deleted incident or server is out of reach at once, but its files may stay in the data folder for a day. While memory is full, large contents may stay longer and count in `usage`, until deleting has made room to remove them.
- Uploads get 507 once stored data takes 65% of the memory limit. If deleted files are being cleared, one first waits up to 10 s for the room. Labels, rules and new incidents go on to 75%.
- A server of over 256 files is cleared in several steps before its `DELETE` replies. An upload or a label for that name gets 503 meanwhile, or just after a crash in the middle of one.
