# Files the Sick Hosts Share

An HTTP drop box that collects configuration folders from many servers during an outage, and ranks the files and lines that separate failing servers from healthy ones.

    stet build && tmp/main

It listens on `HOST` and `PORT` (127.0.0.1:8080), and saves its data, unencrypted, in the folder `DATA` (data/). To reach it by a name, list that in `HOSTS`. Configuration holds secrets and anyone who can reach the service can make an account, so keep it on your own network, behind TLS.

A name may be an email address, but **the service doesn't check who owns an address.** Whoever joins first as `bob@example.com` has that name, so ask Bob whether the account is his before you let it in.

## An outage

Make an account, and open an incident. That makes you its commander.

```sh
site=http://127.0.0.1:8080
token=$(curl -s $site/join --json '{"name": "ann", "password": "a long password"}' | jq -r .token)
api() { curl -sS --fail-with-body -H "Authorization: Bearer $token" "$@"; }
incident=$site/incidents/$(api $site/incidents --json '{"title": "Checkout is down"}' | jq -r .id)
```

Send each server's folder as an uncompressed tar. Here four made-up folders stand in for /etc.

```sh
mkdir web1 web2 web3 web4
printf 'host = web1\n[db]\npool = 5\n' >web1/app.conf
printf 'host = web2\n[db]\npool = 5\n' >web2/app.conf
printf 'host = web3\n[db]\npool = 50\n' >web3/app.conf
printf 'host = web4\n[db]\npool = 50\n' >web4/app.conf

# The && matters. A file that tar couldn't read would count as missing from a finished upload.
send() {
  tar -C "$1" -cf "$1.tar" . &&
    api "$incident/servers/$1/files?label=$2&finish=true" --data-binary "@$1.tar"
}
send web1 failing; send web2 failing; send web3 healthy; send web4 healthy
```

Ask for the guilty line. It's `pool = 5`, at line 3 of app.conf, and finding it takes no ignore rule. `context` adds the lines around it, which show that it's the database's pool.

```sh
api "$incident/lines?context=2" | jq '.explanations[0] | {path, points_to, score, lines}'
```

To rank whole files and pairs of them, mark the lines that naturally differ, read the ranking, and compare a representative of each side.

```sh
api $incident/ignores --json '{"path": "*.conf", "line": "host = *"}'
api $incident/explanations | jq '.singles.explanations[0]' | tee best.json
api "$site$(jq -r '.representatives.failing.files[0].download' best.json)"
api "$site$(jq -r '.representatives.healthy.files[0].download' best.json)"
```

## Reading an explanation

A *variant* is one path's content without its ignored lines, named by the SHA-256 of the lines that remain. It's `missing` if a finished upload doesn't have the path. An explanation says that the servers with all of its `variants` are on the side that it `points_to`, and that the rest are on the other. The reply ranks `singles` and `pairs` in separate lists.

| Field | Meaning |
|-|-|
| `failing`, `healthy` | How many of that side's servers are `supporting` or `contradicting` it, and how many are `pending` because their unfinished uploads can't tell yet. `contradicting_servers` names every one that's against it. Servers labeled `unknown` are on neither side |
| `score` | The share of all (failing, healthy) pairings of servers that it tells apart correctly, less the share that it gets backward. 1 is perfect, and only scores above 0 are listed |
| `representatives` | A typical supporter from each side, with the address of each of its files in the explanation |

A pair is listed only if it beats both of its variants alone, and each has been seen without the other on the opposite side. The search stops after 100 million pairs for each side, which takes over 14,000 variants that all divide the servers differently. `searched_all_pairs` is then false, and even a perfect pair may be missing.

## Reading the lines

`/lines` replies with `servers`, a list of entries as `explanations`, and `has_more`. An entry is the lines of one path that exactly the same failing and healthy servers have, wherever they are in the file. Spaces and carriage returns count. Ignored lines are never listed, and a file with a NUL byte has no lines. So if the list is empty, try `/explanations`, which also finds a line that has only moved, or a change to a binary or UTF-16 file.

| Field | Meaning |
|-|-|
| `path`, `points_to` | Where the lines are, and the side that having them points to |
| `score`, `failing`, `healthy` | As in an explanation. A server lacks the lines if its file does, or if that's missing from its finished upload |
| `representatives` | Each side's supporter whose name sorts first, as `server`, with a `download` if it sent the file |
| `line_count` | How many different lines the entry has |
| `lines` | The first 20, in the order of the file of the representative on the `points_to` side. `number` is where one first comes in that download, counting from 1. `text` shows bytes that aren't UTF-8 as U+FFFD, and stops after 500 characters, with `is_cut` true if there was more. Two cut lines can look the same, so compare their downloads |

The best score comes first. Ties go by path, then `failing` before `healthy`, then by the entry's least line.

`context` is a whole number from 0 to 10, and any other value gets 400. Above 0, it gives each of an entry's `lines` two lists, `before` and `after`, with that many of the nearest lines on that side in the same download, in the file's order. A list is shorter near the file's start or end, and may be empty. Each neighbor has its own `number`, and a `text` and `is_cut` as above. Blank lines, repeats and the entry's other lines all count, but **an ignored line is passed over**, which leaves a gap in the numbers. Nothing else in the reply changes.

**The limit is 30 s for each request.** Past that it gets 504, and never a partial list. [Memory](#memory) has the other limit. On four cores, 500 servers of 1,000 files, where 20 files of 200 lines differ on every server, take 0.3 s, with or without `context=10`. A full 1 GiB in 35 million different lines takes 10 s, and one in 150 million runs out of time. A path that's the same on every server isn't read. `context` takes another pass over each entry's file, which can add seconds if they have a million lines. If an incident is too large, ask for one `path` at a time.

## Routes

`POST /join` and `POST /login` take a `name` and a `password`, and return a bearer `token`, which `POST /logout` ends. `GET /healthz` needs no token. `POST /incidents` takes a `title`, and `GET /incidents` lists yours. The rest are under `/incidents/:id`:

| Route | Does |
|-|-|
| `GET` | Shows the incident, its people, and how much it stores |
| `POST /servers/:server/files?label=&finish=` | Adds a tar's files to an upload, all or nothing. The label and the finish are optional, so a folder can come in batches |
| `PUT /servers/:server/file?path=` | Adds one file |
| `POST /servers/:server/finish` | Finishes an upload, whose files then can't change |
| `PUT /servers/:server` | Sets the `label` to `failing`, `healthy` or `unknown` |
| `DELETE /servers/:server` | Removes a server and its files, so that it can be sent again |
| `GET /servers`, `GET /servers/:server/files` | Lists the servers, or one's files |
| `GET /servers/:server/file?path=` | Downloads a file as it was uploaded |
| `GET /differences` | Lists the paths that have more than one variant |
| `GET /variants?path=` | Lists a path's variants, and the servers that have each |
| `GET /explanations?limit=10&offset=0` | Ranks the explanations, up to 100 of each kind at a time |
| `GET /lines?path=&limit=10&offset=0&context=0` | Ranks the lines, up to 100 entries at a time, with up to 10 lines on each side of each. Leave out `path` for all paths. One that no server has gets 404 |
| `GET /ignores` | Lists the ignore rules |

Only the commander may use these:

| Route | Does |
|-|-|
| `POST /ignores`, `DELETE /ignores/:rule` | Adds or removes a rule. Its `path` and `line` each match in full, with `*` for any text, `?` for one character and `\` to escape those |
| `PUT /responders/:name`, `DELETE /responders/:name` | Lets someone in, or shuts them out |
| `PUT /commander` | Hands command to the responder with that `name` |
| `DELETE` | Deletes the incident and its files |

Don't delete a server between two of its batches: the next one adds it again, and the earlier files then count as missing. An option that's misspelled, or that a route doesn't have, is dropped without an error, so check the `label`, `is_finished` and `files` in an upload's reply.

A list that has a `next` goes on at `?from=` that value. A write that repeats an `Idempotency-Key` header gets its first reply for a day, even if the sender has since been shut out or the incident deleted. Retry a 429 or a 503, which means that the service is busy.

A request may upload 40 MiB, and a server may have 10,000 files and 128 MiB. An incident may have 2,000 servers, 2 million files (200,000 distinct in path or content), 1 GiB of distinct contents, 200 ignore rules and 1,000 responders. On four cores, ranking 500 servers of 1,000 files takes 0.2 s, and 2,000 servers about 1 s, or 7 s with 190,000 different paths. A full 1 GiB of distinct text takes 5 s under ten ignore rules and 12 s under 200. A rule is only tried on the lines that have its longest word, so one whose word is in most lines, like the `=` of `* = ?`, adds a few seconds. So does one with a `?`, if most lines aren't ASCII. A ranking that would take over 30 s gets 504.

## Memory

`STET_MEMORY` is the service's limit, as in `STET_MEMORY=2G`. Without it, that's the container's limit or the machine's memory. Contents are on disk, but the list of every incident's files is in memory, at about 100 bytes a file, and more as paths get longer.

| An incident of | Its files take | A ranking takes | Set at least |
|-|-|-|-|
| 500 servers of 1,000 files | 60 MB | 100 MB | 1G, which holds about ten |
| 2 million files with 1,024-byte paths, the largest | 2.6 GB | up to 1 GiB | 6G |

### When it's full

Uploads get 507, or 503, once stored data takes 65% of the limit, and other writes that add data from 75%. No quota covers the whole service, so one account can fill it for everyone.

Delete servers or incidents that you no longer need, or restart with a larger `STET_MEMORY`. Deleting works however full it has become. A server's room is back at once, and an incident's usually within a minute. If logging in gets 507 too, use a token that you have, or restart with more memory.

### When a ranking can run out

A ranking may use 1 GiB, so long as the whole service stays under 75% of its limit, counting other rankings that are running. Past either it gets 507 or 503, and never a partial list. Given that room, an incident within its quotas can only run out in these ways:

- **`/lines`, if one path has too many different lines.** It holds one path's at a time. Count them across the failing and healthy servers, as with `cat */app.conf | sort -u | wc`, leaving out ignored ones. They fit if they total under 200 MB and meet a row of the table below. To get around it, ask for another `path`, or ignore the lines that differ.
- **`/lines` without a `path`, if an incident is large in both ways.** Its list of files then shares the memory, and takes about 100 bytes a file, and 600 plus twice the length for each path. That's 650 MB at most.
- **Either one, with a large `offset`.** Up to 1,000 fits in `/lines`, and up to 100,000 in `/explanations`.
- **Either one, if ignore rules apply to the files in over 1,000 different combinations.** That takes at least ten rules, each with a different `path`.

| Different lines at one path | If on average each is in this many of the path's different contents |
|-|-|
| 5 million | 1 |
| 3 million | up to 8 |
| 500,000 | any number |

## What's proved, and what's only tested

### Proved

The proofs take the store's tables on trust, and say nothing of time, memory, or a request that panics.

Of every route and job:
- Only the commander changes an incident, its responders or its ignore rules. Only a responder changes the servers of an incident that hasn't been deleted, or their lists of files.
- A finished upload is never reopened, and its list of files doesn't change unless its server is deleted.
- A file is removed only once its server is, though it may be replaced. A deleted server stays listed for clearing until its last file is gone, and a new server never starts with an old one's files.
- Every file's content is stored, under its own SHA-256, and so only once in an incident. This holds of a new data folder and is kept by every change. Nothing rereads older data to confirm it.

The rest is proved of the functions that the routes call. It's only tested that a route gives them the right caller, names, options and bytes, saves the label and the finish that it was sent, and writes their answer as JSON. It's also only tested what a pattern matches, how a line's `text` is decoded and cut, and that a `download` address leads to its file.

Files and access:
- An upload that's accepted saves each file under the SHA-256 of its bytes, changes no other file, and leaves the incident within its quotas for files and distinct files.
- Deleting a server removes it, and changes no other server's files. A download fails if its server or its file isn't there, and otherwise returns bytes with that file's SHA-256.
- The checks for reading and changing an incident admit its responders and nobody else, and the commander's check admits just the commander. An outsider's refusal is the same whatever is stored. A repeat of an `Idempotency-Key` is answered before these checks.

Variants and explanations:
- A variant's hash covers exactly the lines that no rule ignores, or all of a file that has a NUL byte.
- The comparison reads all of that incident's servers, with their labels and finishes, and each of their files, under that incident's ignore rules and no other's.
- A file that a server hasn't sent is missing if its upload is finished, and unknown if it isn't.
- `/variants` has every variant of a path, each with exactly its servers, and names those that are pending. `/differences` has the paths with more than one, and says where the next page starts.
- Each explanation's counts are exact for its `variants` and `points_to`, and add up to each side's servers. It names exactly the servers that contradict it.
- Each representative is a supporter on its own side, is shown with the variants that it has, and has a `download` for just the files that it sent.
- Singles are scored and ranked by their exact counts. One that separates the sides is on the first page, unless that page is full of others as good and says `has_more`, or it's the healthy one of just two variants.

Lines:
- `/lines` reads all of that incident's servers, and each of their files or those at the path that's asked for. A valid path gets 404 just if no server has it.
- Each line that's shown is at its `number` in the file of the representative on the `points_to` side, and no rule ignores it.
- With a `context` above 0, a line's `before` and `after` are the nearest lines in that same file that no rule ignores. Each list has that many, or all that there are, in order and at their numbers. With 0 there are no lists.
- An entry's counts and contradicting servers are exact for each of its lines. A server whose unfinished upload hasn't sent the path is pending. Each representative is a supporter on its own side, and has a `download` just if it sent the file.
- A line that separates the sides and isn't ignored has its entry on the first page, unless that page is full of others as good and says `has_more`.

### Checked as it runs

- On every write: a stored content is never edited, and is removed or listed for clearing with the last file that has it.
- On every ranking: the score of each pair, and of each entry of lines, is compared with its exact counts, and the request fails if they differ. So each score that's shown is right and above 0, and each page has the best first.

### Only tested

- That the search finds the best pairs, against a model that tries them all. Also the order of ties, later pages, and that nothing is listed twice.
- Of an entry of lines: its `line_count`, that it shows its first 20 lines and where each first comes, and that its representatives' names sort first. Also the order of ties, that no entry is listed twice, that later pages leave none out, and that the last page doesn't say `has_more`. A model that asks every server about every line checks these.
- That `context` changes nothing but the neighbors, so that the entries, their order and their own lines stay the same. Also that a bad `context` gets 400.
- What `*`, `?`, `\`, spaces and empty patterns match, against a plain model.
- The whole way from uploads, labels, finishes, deletions, ignore rules and restarts to the replies and downloads, against a model on random outages (src/whole_outage.tests).
- That a representative is a typical one, and the order of a path's variants.
- That a tar's files all arrive under their own paths, and nothing else does, on random folders and on archives from GNU tar.
- That letting a responder in, shutting one out and handing over command each reach the person who's named and nobody else, on random names that `/join` accepts.
- That each route shows only that incident's data, and that no reply to an outsider depends on whether an incident exists, or on its servers, files or rules. How long a reply takes isn't compared.
- That an upload is saved whole or not at all through races, crashes, power loss and a failing disk, and that a deleted incident's files leave the disk within a day.
- That a deleted server's files and contents do get cleared, through races and crashes too. test/full_memory.py and test/full_of_anything.py fill a small service with each kind of server, and check that deleting works and brings the room back.
- That each quota admits what fits and refuses one more. An incident's 2 million files and 1 GiB are only filled by slow/limits.py, which isn't part of the gate.
- Size: test/load.py runs 500 servers through the built program, and test/ignoring_time.py checks that repeated files and more rules add little to a ranking's time. test/refusing.py checks that hard links to a stored file don't hold up other writes. test/scattered.py and test/shared_lines.py rank files that few servers have and lines that many do, and check the memory that takes. test/lines.py ranks the lines of 500 servers with and without `context`, asks for the most neighbors that a reply can have, and checks that the service outlasts a request that runs out of memory. Only slow/limits.py runs one out of time.
