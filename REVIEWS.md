# Reviews

## 2027-01-09, at d4d6cca

### What was tried
All of it was on the built server, on four cores. Apart from the two bugs below, nothing was wrong.
- 1,200 random incidents against a separate model written from README.md and NOTES.md: every page of singles, pairs and `/lines`, with ignore rules, unfinished uploads, replaced files, ties, bytes that aren't UTF-8, cut lines, each `context`, and restarts.
- Odd paths, server names, account names, patterns and query values, and a reused `Idempotency-Key`.
- GNU tar's formats, with links, pipes and a tar inside a tar, and archives that were cut short or joined.
- A stranger and a removed responder on each of an incident's routes, 16 callers finishing one upload, deleting an incident during a long ranking, and a kill during uploads.
- The largest uploads and replacements, 2 million files, nearly 1 GiB of text, and README.md's example.

### Bugs, worst first

**1. Someone whose name is an email address can't be shut out of an incident, or let into one.** It happened with `bob@example.com` and with `bob@ops`. `POST /join` and `POST /login` accept both names.

Input: `ann` and `bob@example.com` join. Bob opens an incident, sends `PUT /responders/ann`, and hands her command with `PUT /commander`. Ann then sends `DELETE /responders/bob@example.com`.
- Right answer: 204, and Bob then gets 404 for the incident. README.md says that this route shuts someone out, and NOTES.md that the commander chooses the responders.
- What it did: 404, "nobody has that name", with `@` or `%40`, and after a restart too. The incident still lists him as a responder. He then downloaded a file that Ann uploaded afterward, and deleted its server. Her only way to end his access is to delete the incident.

Input: Ann opens an incident of her own, and sends `PUT /responders/bob@example.com`.
- Right answer: 204, and Bob can use the incident. If such names aren't wanted, `/join` should have refused his.
- What it did: the same 404, and Bob stays an outsider. `PUT /commander` with his name gets it too, even where he is a responder. So a team that signs up with its work addresses can't share an incident.

**2. `/lines` runs out of memory on 130,521 different lines, where README.md says that about 5 million fit.**

Input: 520 finished servers, `web0` to `web519`, of which every tenth is failing and the rest healthy. Each has just `blocklist.txt`: the line `# webN` with its own name, the same 130,000 addresses from `10.0.0.0` up, one to a line, and on the failing servers a last line `bad`. That's 1.6 MB each and 820 MB in all, which is within the quotas. Then `GET /lines`.
- Right answer: `bad` first, with score 1. README.md says that the memory "holds one path's different lines at a time, and has room for about 5 million of 40 bytes". These are far fewer and shorter, and the machine has 24 GiB.
- What it did: 507 `over_memory` in 6 s. So did `?path=blocklist.txt&limit=1`, and so did ignoring `#*`, which leaves just two variants. The remaining advice, to ignore `*` in that file, would hide the guilty line. With 20 of the servers deleted it found `bad` in 7 s. The error is loud, and no wrong list is given.

### Gaps for the owner to decide
README.md or NOTES.md names the rule behind each of these. Each was tried, and could hurt a user.
- **A stranger can stop someone from opening an incident.** Eve opened 101, added Vic to each, and handed him command, none of which needs his consent. His own `POST /incidents` then got 409. He can delete them one at a time, but she can send more. Handing over also frees her own quota, so 100 GiB doesn't bound what one account uploads.
- **`context` passes over ignored lines, which can point at the wrong section** (the open question in NOTES.md). With `[web]\ntimeout = 1\n[db f]\ntimeout = 5\n` and the rule `[db *]`, the line shown before `timeout = 5` is `timeout = 1`, from `[web]`. Only the gap in the numbers says that a heading was left out.
- **`/lines` can't see a line that's only in the wrong place.** If `[web]` and `[db]` have their `timeout = 5` and `timeout = 30` swapped on the failing servers, its list is empty. It's also empty for a changed UTF-16 file. `/explanations` finds both, but the empty list doesn't say to look there.
- **Some real differences show in neither ranking, with no warning.** One is a file's mode. Another is anything in a file whose lines end in a carriage return alone: `host = *` hid `pool = 5` against `pool = 50`. A link to `b` is also the same as a file that reads `symbolic link to b`.
- **A byte order mark defeats a rule.** `host = *` misses a first line that has one, so the host names are ranked as the cause.
- **Long lines that differ only after 500 characters look the same** in the failing and the healthy entry, though both have `is_cut`.
- **One file whose name isn't UTF-8 gets a server's whole tar refused.** The error gives the entry's position.
- **Rules with no rare word can make a ranking fail.** On 986 MB of `setting_N = some value`, 20 rules like `* = A` took 18 s, and 40 more like `* = A?` gave 504.
- **A repeated `Idempotency-Key` gets 200** after its sender is shut out and the incident is deleted. It shows only the reply that they already had.
