# Reviews

## 2027-01-09, at d4d6cca

### What was tried
All of it was on the built server, on four cores. Apart from the two bugs below, nothing was wrong.
- 1,200 random incidents against a separate model written from README.md and NOTES.md: every page of singles, pairs and `/lines`, with ignore rules, unfinished uploads, replaced files, ties, bytes that aren't UTF-8, cut lines, each `context`, and restarts.
- Odd paths, server names, account names, patterns and query values, and a reused `Idempotency-Key`.
- GNU tar's formats, with links, pipes and a tar inside a tar, and archives that were cut short or joined.
- A stranger and a removed responder on each of an incident's routes, 16 callers finishing one upload, deleting an incident during a long ranking, and a kill during uploads.
- The largest uploads and replacements, 2 million files, nearly 1 GiB of text, and README.md's example.

### Bugs, worst first

**1. Someone whose name is an email address can't be shut out of an incident, or let into one.** It happened with `bob@example.com` and with `bob@ops`. `POST /join` and `POST /login` accept both names.

Input: `ann` and `bob@example.com` join. Bob opens an incident, sends `PUT /responders/ann`, and hands her command with `PUT /commander`. Ann then sends `DELETE /responders/bob@example.com`.
- Right answer: 204, and Bob then gets 404 for the incident. README.md says that this route shuts someone out, and NOTES.md that the commander chooses the responders.
- What it did: 404, "nobody has that name", with `@` or `%40`, and after a restart too. The incident still lists him as a responder. He then downloaded a file that Ann uploaded afterward, and deleted its server. Her only way to end his access is to delete the incident.

Input: Ann opens an incident of her own, and sends `PUT /responders/bob@example.com`.
- Right answer: 204, and Bob can use the incident. If such names aren't wanted, `/join` should have refused his.
- What it did: the same 404, and Bob stays an outsider. `PUT /commander` with his name gets it too, even where he is a responder. So a team that signs up with its work addresses can't share an incident.

**2. `/lines` runs out of memory on 130,521 different lines, where README.md says that about 5 million fit.**

Input: 520 finished servers, `web0` to `web519`, of which every tenth is failing and the rest healthy. Each has just `blocklist.txt`: the line `# webN` with its own name, the same 130,000 addresses from `10.0.0.0` up, one to a line, and on the failing servers a last line `bad`. That's 1.6 MB each and 820 MB in all, which is within the quotas. Then `GET /lines`.
- Right answer: `bad` first, with score 1. README.md says that the memory "holds one path's different lines at a time, and has room for about 5 million of 40 bytes". These are far fewer and shorter, and the machine has 24 GiB.
- What it did: 507 `over_memory` in 6 s. So did `?path=blocklist.txt&limit=1`, and so did ignoring `#*`, which leaves just two variants. The remaining advice, to ignore `*` in that file, would hide the guilty line. With 20 of the servers deleted it found `bad` in 7 s. The error is loud, and no wrong list is given.

### Gaps for the owner to decide
README.md or NOTES.md names the rule behind each of these. Each was tried, and could hurt a user.
- **A stranger can stop someone from opening an incident.** Eve opened 101, added Vic to each, and handed him command, none of which needs his consent. His own `POST /incidents` then got 409. He can delete them one at a time, but she can send more. Handing over also frees her own quota, so 100 GiB doesn't bound what one account uploads.
- **`context` passes over ignored lines, which can point at the wrong section** (the open question in NOTES.md). With `[web]\ntimeout = 1\n[db f]\ntimeout = 5\n` and the rule `[db *]`, the line shown before `timeout = 5` is `timeout = 1`, from `[web]`. Only the gap in the numbers says that a heading was left out.
- **`/lines` can't see a line that's only in the wrong place.** If `[web]` and `[db]` have their `timeout = 5` and `timeout = 30` swapped on the failing servers, its list is empty. It's also empty for a changed UTF-16 file. `/explanations` finds both, but the empty list doesn't say to look there.
- **Some real differences show in neither ranking, with no warning.** One is a file's mode. Another is anything in a file whose lines end in a carriage return alone: `host = *` hid `pool = 5` against `pool = 50`. A link to `b` is also the same as a file that reads `symbolic link to b`.
- **A byte order mark defeats a rule.** `host = *` misses a first line that has one, so the host names are ranked as the cause.
- **Long lines that differ only after 500 characters look the same** in the failing and the healthy entry, though both have `is_cut`.
- **One file whose name isn't UTF-8 gets a server's whole tar refused.** The error gives the entry's position.
- **Rules with no rare word can make a ranking fail.** On 986 MB of `setting_N = some value`, 20 rules like `* = A` took 18 s, and 40 more like `* = A?` gave 504.
- **A repeated `Idempotency-Key` gets 200** after its sender is shut out and the incident is deleted. It shows only the reply that they already had.

## 2027-01-09, second review, at 5cf8670

### What was tried
All of it was on the built server, on four cores, where the first review hadn't looked. The code is the same, so that review's two bugs are still open. No wrong count, wrong download or leak was found.
- Fleets where each file is on just a few servers, up to 2,000 servers and 190,000 paths. Also full pages of `/lines` on files of a million lines, and `offset=1000000`.
- A service whose memory is full, under `STET_MEMORY` of 1G to 4G: writing, deleting and restarting. A full disk wasn't tried.
- 16 to 32 callers at once on the rankings, a 49 MB page of `/explanations`, a 40 MiB download and a list of 10,000 long paths.
- Uploads far over a quota, bodies that stop halfway, shutting someone out during their upload, a logout across a restart, and a second process on the same data folder.
- Tars from `git archive` and Python, and appended ones. Misspelled options, 20 more odd account names, and later pages of `/incidents` and `/differences`.

### Bugs, worst first

**1. `/explanations` runs out of memory on an incident that's within every quota, so even a perfect single can't be seen.**

Input: 2,000 finished servers, of which every fourth is failing and the rest healthy. Each has `app.conf`, with `pool = 5` if it's failing and `pool = 50` if not. There are also 190,000 one-line files `sites/N.conf`, each on five servers chosen at random. That's about 476 files a server, and 4.4 MB stored. There are no ignore rules. Then `GET /explanations`.
- Right answer: `app.conf` as the first single, with score 1, and `searched_all_pairs` false. README.md allows 2,000 servers, 2 million files and 200,000 distinct ones. It and NOTES.md say that this ranking may cut the pairs short or get 504, but give a limit on memory only for `/lines`.
- What it did: 507 `over_memory` in 5 s, on a machine of 24 GiB. The message says to ask for less, but `limit=1` got the same, and nothing asks for singles alone. `/lines` and `/differences` answered. The same files on 1,000 servers worked, and so did 170,000 files on three servers each of 2,000, in 18 s.

**2. Anyone with an account can hold up every other incident's writes, with an upload that should just be refused.**

Input: Eve joins, opens her own incident, and sends 30 MiB of random bytes with `PUT /servers/a/file?path=x`. She then sends `POST /servers/b/files` with a tar of that same file and 9,999 hard links to it, which is 37 MB. She repeats that, one request at a time. Meanwhile Ann uploads one-byte files to another incident.
- Right answer: 409 `over_quota` at once. NOTES.md says that a write that would pass a quota gets 409, and the same tar gets it in 0.1 s if the file isn't stored yet.
- What it did: 422 `over_cpu` after 5 s, each time. Each of Ann's uploads took 4.6 s, where it had taken 2 ms. At that rate, sending 500 servers one after another would take about 40 minutes. With a file of 4 MiB, Eve got 409 but only after 4 s, and other writes waited for it too.

**3. When a small service's memory is full, deleting can fail too, so a deleted incident's files stay and go on filling it.** It happened only with `STET_MEMORY=1G`, and not on every run. One like run at 2G and one at 4G were fine.

Input: start with `STET_MEMORY=1G`. In one incident, send servers of 10,000 empty files with 1,024-byte paths until one is refused, which took 55. Then send servers of 100 such files, and then of one, until that gets 507. Delete the first server, and then the incident.
- Right answer: 204 for both, and the room comes back. Deleting is the only way to make room, and README.md and NOTES.md say that a deleted incident's files are gone within a day.
- What it did: deleting the server got 507. Deleting the incident got 204, but the log then said "due is stuck … it ran out of memory" for all six minutes that it was watched, before and after a restart. Small writes worked at five minutes, but after the restart a one-byte upload to another incident and `POST /incidents` both got 507. Starting once with 2G cleared it.

It also happened with ordinary paths, in eight incidents that each began with a server of 9,000 files of 10 KB. With all eight deleted, an upload still got 507 a minute later. The log said that the removal was stuck for three minutes, until a restart.

### Gaps for the owner to decide
Each was tried, and could hurt a user.
- **The limit on the search for pairs can drop a perfect pair, in an incident of modest size.** Of 500 servers, the ten failing ones alone had both a new `tls.conf` and a new `upstream.conf`. With 20,000 unrelated files on three servers each, that pair wasn't listed, and the first was two unrelated missing files, with score 0.498. `searched_all_pairs` was false, as README.md says, but the request took just 1 s, and nothing asks for a longer search. With 15,000 such files the pair came first.
- **One account can fill the service's memory, and stop everyone's uploads.** The quotas are for each incident, and don't count the bytes of paths. Under 1G it took 16 s and one incident of empty files. Other people's uploads and new incidents then got 507, and only that account can delete its incident. README.md doesn't say how much memory the service needs, or mention `STET_MEMORY`.
- **Deleting a server between two of its batches gives a false explanation.** The last batch, with `finish=true`, adds the server again and gets 200. The first batch's file was then ranked first as `missing`, with score 1. Only the reply's count of `files` shows the loss.
- **An unknown option is dropped without a word.** `?lable=failing&finsh=true` gets 200, and so does `label=failing&finish=true` on `PUT /file`, which has neither. The server stays `unknown` and unfinished, which the reply does show, so it's on neither side.
- **`context` can push a slow `/lines` past its 30 s.** On 60 servers with a file of a million lines, `limit=100` took 14 s, and 20 s with `context=10`. In a slower run it took 18 s, and with `context=10` got 504.
