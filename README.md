# Files the Sick Hosts Share

This service helps you find the configuration behind an outage. Responders upload each server's folder over HTTP, and label the server as failing or healthy. The service then ranks the files and lines that best separate the two sides, and names every server that doesn't fit.

This page shows [how to run an outage](#running-an-outage), gives the [limits](#limits), and ends with [what's proved](#whats-proved-and-whats-only-tested). NOTES.md has the finer rules.

## Running an outage

Build the service and start it.

    stet build && tmp/main

It listens on `HOST` and `PORT` (127.0.0.1:8080), and saves its data, unencrypted, in the folder `DATA` (data/). To reach it by a name, list that in `HOSTS`. Configuration holds secrets and anyone who can reach the service can make an account, so **keep it on your own network, behind TLS.**

Make an account, and open an incident. That makes you its commander.

```sh
site=http://127.0.0.1:8080
token=$(curl -s $site/join --json '{"name": "ann", "password": "a long password"}' | jq -r .token)
api() { curl -sS --fail-with-body -H "Authorization: Bearer $token" "$@"; }
incident=$site/incidents/$(api $site/incidents --json '{"title": "Checkout is down"}' | jq -r .id)
```

Send each server's folder as an uncompressed tar. Here four made-up folders stand in for /etc.

```sh
mkdir web1 web2 web3 web4
printf 'host = web1\n[db]\npool = 5\n' >web1/app.conf
printf 'host = web2\n[db]\npool = 5\n' >web2/app.conf
printf 'host = web3\n[db]\npool = 50\n' >web3/app.conf
printf 'host = web4\n[db]\npool = 50\n' >web4/app.conf

# The && matters. A file that tar couldn't read would count as missing from a finished upload.
send() {
  tar -C "$1" -cf "$1.tar" . &&
    api "$incident/servers/$1/files?label=$2&finish=true" --data-binary "@$1.tar"
}
send web1 failing; send web2 failing; send web3 healthy; send web4 healthy
```

Ask for the guilty line. It's `pool = 5`, at line 3 of app.conf, and finding it takes no ignore rule. `context` adds the lines around it, which show that it's the database's pool.

```sh
api "$incident/lines?context=2" | jq '.explanations[0] | {path, points_to, score, lines}'
```

To rank whole files and pairs of them, mark the lines that naturally differ, read the ranking, and compare a representative of each side.

```sh
api $incident/ignores --json '{"path": "*.conf", "line": "host = *"}'
api $incident/explanations | jq '.singles.explanations[0]' | tee best.json
api "$site$(jq -r '.representatives.failing.files[0].download' best.json)"
api "$site$(jq -r '.representatives.healthy.files[0].download' best.json)"
```

To bring in Bob, send `PUT $incident/responders/bob` once he has joined. A name may be an email address, but **the service doesn't check who owns an address,** so first ask Bob whether the account is his.

### Reading an explanation

A *variant* is one path's content without its ignored lines, named by the SHA-256 of the lines that remain. It's `missing` if a finished upload doesn't have the path. An explanation says that the servers with all of its `variants` are on the side that it `points_to`, and that the rest are on the other. `/explanations` ranks `singles` and `pairs` in separate lists.

| Field | Meaning |
|-|-|
| `failing`, `healthy` | How many of that side's servers are `supporting` or `contradicting` it, and how many are `pending` because their unfinished uploads can't tell yet. `contradicting_servers` names every one that's against it. Servers labeled `unknown` are on neither side |
| `score` | The share of all (failing, healthy) pairings of servers that it tells apart correctly, less the share that it gets backward. 1 is perfect, and only scores above 0 are listed |
| `representatives` | A typical supporter from each side, with the address of each of its files in the explanation |

A pair is listed only if it beats both of its variants alone, and each has been seen without the other on the opposite side. If `searched_all_pairs` is false, the search reached its [limit](#time), and even a perfect pair may be missing.

### Reading the lines

`/lines` replies with `servers`, a list of entries as `explanations`, and `has_more`. An entry is the lines of one path that exactly the same failing and healthy servers have, wherever they are in the file. Spaces and carriage returns count. Ignored lines are never listed, and a file with a NUL byte has no lines. So if the list is empty, try `/explanations`, which also finds a line that has only moved, or a change to a binary or UTF-16 file.

| Field | Meaning |
|-|-|
| `path`, `points_to` | Where the lines are, and the side that having them points to |
| `score`, `failing`, `healthy` | As in an explanation. A server lacks the lines if its file does, or if that's missing from its finished upload |
| `representatives` | Each side's supporter whose name sorts first, as `server`, with a `download` if it sent the file |
| `line_count` | How many different lines the entry has |
| `lines` | The first 20, in the order of the file of the representative on the `points_to` side. `number` is where one first comes in that download, counting from 1. `text` shows bytes that aren't UTF-8 as U+FFFD, and stops after 500 characters, with `is_cut` true if there was more. Two cut lines can look the same, so compare their downloads |

The best score comes first. Ties go by path, then `failing` before `healthy`, then by the entry's least line.

`context` is a whole number from 0 to 10, and any other value gets 400. Above 0, each of an entry's `lines` gets the lists `before` and `after`, with up to that many of the nearest lines in the same download, in order. Each has its own `number`, `text` and `is_cut`. Blank lines, repeats and the entry's other lines all count, but **an ignored line is passed over**, which leaves a gap in the numbers. Nothing else in the reply changes.

### Routes

`POST /join` and `POST /login` take a `name` and a `password`, and return a bearer `token`, which `POST /logout` ends. `GET /healthz` needs no token. `POST /incidents` takes a `title`, and `GET /incidents` lists yours. The rest are under `/incidents/:id`:

| Route | Does |
|-|-|
| `GET` | Shows the incident, its people, and how much it stores |
| `POST /servers/:server/files?label=&finish=` | Adds a tar's files to an upload, all or nothing. The label and the finish are optional, so a folder can come in batches |
| `PUT /servers/:server/file?path=` | Adds one file |
| `POST /servers/:server/finish` | Finishes an upload, whose files then can't change |
| `PUT /servers/:server` | Sets the `label` to `failing`, `healthy` or `unknown` |
| `DELETE /servers/:server` | Removes a server and its files, so that it can be sent again |
| `GET /servers`, `GET /servers/:server/files` | Lists the servers, or one's files |
| `GET /servers/:server/file?path=` | Downloads a file as it was uploaded |
| `GET /differences` | Lists the paths that have more than one variant |
| `GET /variants?path=` | Lists a path's variants, and the servers that have each |
| `GET /explanations?limit=10&offset=0` | Ranks the explanations, up to 100 of each kind at a time |
| `GET /lines?path=&limit=10&offset=0&context=0` | Ranks the lines, up to 100 entries at a time, with up to 10 lines on each side of each. Leave out `path` for all paths. One that no server has gets 404 |
| `GET /ignores` | Lists the ignore rules |

Only the commander may use these:

| Route | Does |
|-|-|
| `POST /ignores`, `DELETE /ignores/:rule` | Adds or removes a rule. Its `path` and `line` each match in full, with `*` for any text, `?` for one character and `\` to escape those |
| `PUT /responders/:name`, `DELETE /responders/:name` | Lets someone in, or shuts them out |
| `PUT /commander` | Hands command to the responder with that `name` |
| `DELETE` | Deletes the incident and its files |

Don't delete a server between two of its batches: the next one adds it again, and the earlier files then count as missing. An option that's misspelled, or that a route doesn't have, is dropped without an error, so check the `label`, `is_finished` and `files` in an upload's reply.

A list that has a `next` goes on at `?from=` that value. A write that repeats an `Idempotency-Key` header gets its first reply for a day, even if the sender has since been shut out or the incident deleted. Retry a 429 or a 503, which means that the service is busy.

## Limits

### Quotas

A request may upload 40 MiB, and a server may have 10,000 files and 128 MiB. An incident may have 2,000 servers, 2 million files (200,000 distinct in path or content), 1 GiB of distinct contents, 200 ignore rules and 1,000 responders. No quota covers the whole service, so **one account can fill it for everyone.**

### Time

**A ranking may take 30 s.** Past that it gets 504, and never a partial list. If `/lines` is too slow, ask for one `path` at a time. These times are for four cores.

| Route | Incident | Time |
|-|-|-|
| `/explanations` | 500 servers of 1,000 files | 0.2 s |
| | 2,000 servers | 1 s, or 7 s with 190,000 different paths |
| | 1 GiB of distinct text | 5 s under ten ignore rules, and 12 s under 200 |
| `/lines` | 500 servers of 1,000 files, where 20 files of 200 lines differ on every server | 0.3 s, even with `context=10` |
| | 1 GiB in 35 million different lines | 10 s |
| | 1 GiB in 150 million different lines | over the limit |

An ignore rule is only tried on the lines that have its longest word, so one whose word is in most lines, like the `=` of `* = ?`, adds a few seconds. So does one with a `?` if most lines aren't ASCII, and so can `context` on files of a million lines. `/lines` doesn't read a path that's the same on every server.

The search for pairs stops after 100 million for each side, which takes over 14,000 variants that all divide the servers differently.

### Memory

`STET_MEMORY` is the service's limit, as in `STET_MEMORY=2G`. Without it, that's the container's limit or the machine's memory. Contents are on disk, but the list of every incident's files is in memory, at about 100 bytes a file, and more as paths get longer.

| An incident of | Its files take | A ranking takes | Set at least |
|-|-|-|-|
| 500 servers of 1,000 files | 60 MB | 100 MB | 1G, which holds about ten |
| 2 million files with 1,024-byte paths, the largest | 2.6 GB | up to 1 GiB | 6G |

### When memory is full

Uploads get 507, or 503, once stored data takes 65% of the limit, and other writes that add data do from 75%. To make room, delete servers or incidents that you no longer need, or restart with a larger `STET_MEMORY`. Deleting works however full it has become. A server's room is back at once, and an incident's usually within a minute. If logging in gets 507 too, use a token that you have, or restart with more memory.

An upload that runs out of memory midway can instead get **500 with the error `unsure`.** It was then saved whole or not at all. Make room, look at `GET /servers/:server/files`, and send it again if its files aren't there. If it had an `Idempotency-Key`, just repeat it with that key.

### When a ranking can run out of memory

A ranking may use 1 GiB, so long as the whole service stays under 75% of its limit, counting other rankings that are running. Past either it gets 507 or 503, and never a partial list. Given that room, an incident within its quotas can only run out in these ways:

- **`/lines`, if one path has too many different lines.** It holds one path's at a time. Count them across the failing and healthy servers, as with `cat */app.conf | sort -u | wc`, leaving out ignored ones. They fit if they total under 200 MB and meet a row of the table below. To get around it, ask for another `path`, or ignore the lines that differ.
- **`/lines` without a `path`, if an incident is large in both ways.** Its list of files then shares the memory, and takes about 100 bytes a file, and 600 plus twice the length for each path. That's 650 MB at most.
- **Either one, with a large `offset`.** Up to 1,000 fits in `/lines`, and up to 100,000 in `/explanations`.
- **Either one, if ignore rules apply to the files in over 1,000 different combinations.** That takes at least ten rules, each with a different `path`.

| Different lines at one path | If on average each is in this many of the path's different contents |
|-|-|
| 5 million | 1 |
| 3 million | up to 8 |
| 500,000 | any number |

## What's proved, and what's only tested

The compiler has proved these, taking the store's tables on trust:

- Only an incident's responders can change its uploads, and only its commander can change its people or its ignore rules.
- A finished upload's files stay as they are until its server is deleted.
- A download has the SHA-256 of the file that was uploaded.
- Both rankings give exact counts, and name every server that contradicts them. A file that an unfinished upload hasn't sent is never evidence.
- A line that you're shown is at that number in the representative's file, and isn't an ignored one.

The last three are proved of the functions behind the routes, and the way from your request to their JSON is only tested. It's also only tested that the best pairs are found, what an ignore rule's pattern matches, that a tar is read correctly, that outsiders see nothing, and that your data survives a crash.

### Proved, in detail

The proofs say nothing of time, memory, or a request that panics. These hold of every route and job:
- Only the commander changes an incident, its responders or its ignore rules. Until it's deleted, only a responder changes its servers or their lists of files.
- A finished upload is never reopened. A file may be replaced in an unfinished one, but is removed only once its server is.
- A deleted server stays listed for clearing until its last file is gone, and a new server never starts with an old one's files.
- Every file's content is stored under its own SHA-256, and so only once in an incident. A new data folder starts that way and every change keeps it so, but nothing rereads older data to confirm it.

The rest is proved of the functions that the routes call. It's only tested that a route gives them the right caller, names, options and bytes, saves the label and the finish, and writes their answer as JSON. So is how a line's `text` is decoded and cut, and that a `download` address leads to its file.

- **Files.** An accepted upload saves each file under the SHA-256 of its bytes, changes no other file, and stays within the incident's quotas for files and distinct files. Deleting a server removes it, and changes no other server's files. A download fails just if its server or its file isn't there.
- **Access.** The checks admit just an incident's responders, or just its commander. An outsider's refusal is the same whatever is stored. A repeat of an `Idempotency-Key` is answered before these checks.
- **What's compared.** Each comparison reads all of that incident's servers, with their labels and finishes, and all of their files or those at the path that's asked for, under that incident's ignore rules and no other's. `/lines` gives a valid path 404 just if no server has it.
- **Variants.** A variant's hash covers exactly the lines that no rule ignores, or all of a file that has a NUL byte. A file that wasn't sent is missing if the upload is finished, and otherwise pending. `/variants` has every variant of a path with exactly its servers, and names those that are pending. `/differences` has the paths with more than one, and says where the next page starts.
- **Counts.** An explanation's counts are exact, and add up to each side's servers. An entry's are exact for each of its lines. Each representative is a supporter on its own side, has a `download` for just the files that it sent, and in an explanation is shown with the variants that it has.
- **Order.** Singles are scored and ranked by their exact counts. A single or an unignored line that separates the sides is on the first page, unless that's full of others as good and says `has_more`, or the single is the healthy one of just two variants.
- **Context.** A line's `before` and `after` are the nearest lines in the same file that no rule ignores, in order and at their numbers. Each list has `context` of them, or all that there are. With 0 there are no lists.

### Checked as it runs

- Every write checks that no stored content is edited, and that a content is removed or listed for clearing with its last file.
- Every ranking compares the score of each pair and each entry of lines with its exact counts, and fails if they differ. So each score that's shown is right and above 0, and each page has the best first.

### Only tested

Plain models check these on random input:
- The search finds the best pairs. Ties keep their order, later pages leave nothing out, nothing is listed twice, and the last page doesn't say `has_more`.
- An entry has the right `line_count`, shows its first 20 lines where each first comes, and has the representatives whose names sort first.
- Patterns match as described, with `*`, `?`, `\`, spaces or nothing at all.
- Replies and downloads are right after any mix of uploads, labels, finishes, deletions, ignore rules and restarts.

Other tests check these:
- `context` changes nothing but the neighbors, and a bad one gets 400.
- A representative is a typical supporter, and a path's commonest variant comes first.
- A tar's files all arrive under their own paths, and nothing else does.
- Letting in, shutting out and handing over command each reach the person who's named and nobody else.
- Each route shows only that incident's data, and no reply to an outsider depends on whether it exists or what it holds. How long a reply takes isn't compared.
- An upload is saved whole or not at all through races, crashes, power loss and a failing disk.
- Deleted files do get cleared, through races and crashes too, and a deleted incident's leave the disk within a day.
- Each quota admits what fits and refuses one more.

The scripts in test/ run the built program, to check its time and memory on large incidents, that hard links don't hold up other writes, and that deleting makes room when it's full. Only slow/limits.py, which isn't part of the gate, fills an incident's 2 million files and 1 GiB, or runs a ranking out of time.
