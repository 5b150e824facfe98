# Parts for Whoever Shows Up

This is an HTTP sheet music store for a school band. The arranger uploads the parts, keeps the roster
and says who is away. The server decides who plays what, and fills each student's folder. When nobody
can cover an important line, it tells the arranger which extra version to write.

## How it works
A **piece** has musical **lines**, such as the melody and the bass, and the arranger says which of
them are **essential**. A **part** is one file, written for one instrument at one difficulty, and it
carries some of those lines. An **alternate** is a part that lets one instrument cover another's line.
Any other part is **regular**.

A student can play a part if it's for one of their instruments, and is no harder than their level on
it. The first regular part that they download becomes their **familiar part** in that piece, and they
count as **moved** whenever they're given another. The arranger can also **pin** a student to a part.
A student who has no familiar part or pin in a piece is a **newcomer** to it.

After every change, the server gives each student one part of each piece, if there's any that they can
play. Pinned students get their parts, and the rest are assigned by these aims, most important first:
1. The students who are here cover as many essential lines as they can.
2. As few students as possible are moved.
3. Newcomers play the lines that are left, with as few alternates as that takes, and then spread
   evenly over the regular parts. Nobody else changes parts for that.
4. As few students as possible get a different part from the one that they had.

A student's **folder** lists their parts, and **flags** each file that has changed since they last
downloaded it. An **event** is a concert or a rehearsal. It has its own absences and folders, and its
own assignments for each piece, which are called that piece's **plan**.

## Running it
Build the server and start it:

```sh
stet build
tmp/main
```

It listens on 127.0.0.1, port 8080, and keeps everything in the folder `data`. To change those, set
`HOST`, `PORT` or `DATA`. If strangers can reach it, also set `FOUNDING_CODE` to something long, or
anyone can found a band and fill the disk. `POST /bands` then needs that as its `code`, and gets 403
`wrong_code` without it. Nothing else needs the code, and the server won't start if it's set but empty.

In this example, a band's only tuba player is away, and a trumpet covers for him. Run it in a second
terminal, against a new server with no founding code. It needs curl 7.82 or later, and Python 3.

```sh
S=http://127.0.0.1:8080
field() { python3 -c "import json, sys; print(json.load(sys.stdin)['$1'])"; }
join() { curl -s $S/join --json "{\"name\":\"$1\",\"password\":\"a long password\"}" | field token; }
show() { curl -s -w '\n' "$@"; }
uncovered() { python3 -c "import json, sys; print(json.dumps(json.load(sys.stdin)['uncovered']))"; }

# Ann founds a band, with two trumpets, a tuba and a march.
ANN="Authorization: Bearer $(join ann)"
B=$S/bands/$(curl -s -H "$ANN" $S/bands --json '{"title":"Wind band"}' | field id)
put() { route=$1; shift; curl -s -X PUT -H "$ANN" "$B/$route" "$@"; }
put students/al --json '{"full_name":"Al","instruments":{"trumpet":2}}'
put students/bo --json '{"full_name":"Bo","instruments":{"trumpet":3}}'
put students/cy --json '{"full_name":"Cy","instruments":{"tuba":2}}'
put pieces/march --json '{"title":"March","essential_lines":["melody","bass"]}'
upload() { put "pieces/march/parts/$1" --data-binary "$2"; }
upload 'trumpet.pdf?instrument=trumpet&difficulty=2&line=melody' 'The tune'
upload 'tuba.pdf?instrument=tuba&difficulty=2&line=bass' 'The bass'

# 1. Cy is away, so she asks what's uncovered.
put absences --json '{"students":["cy"]}'
show -H "$ANN" $B/pieces/march/assignments | uncovered

# 2. She writes the version that it suggests, and asks again.
upload 'cue.pdf?instrument=trumpet&difficulty=3&line=bass&alternate=true' 'The bass, for trumpet'
show -H "$ANN" $B/pieces/march/assignments | uncovered

# 3. Bo joins with a code from Ann, and looks in his folder.
BO="Authorization: Bearer $(join bo)"
CODE=$(curl -s -X POST -H "$ANN" $B/students/bo/invitation)
curl -s -o /dev/null -H "$BO" $S/memberships --json "$CODE"
show -H "$BO" $B/folder

# 4 and 5. He downloads his part, and looks again.
show -X POST -H "$BO" $B/folder/march/download
show -H "$BO" $B/folder
```

It prints these five lines:

```text
[{"line": "bass", "suggestions": [{"instrument": "trumpet", "max_difficulty": 3, "lines": ["bass"], "student": "bo"}]}]
[]
{"files":[{"piece":"march","title":"March","part":"cue.pdf","instrument":"trumpet","lines":["bass"],"sha256":"a56e326571800a4ef2a1d1d9ecd0ea58718ac111fc850a624a3ab89d0c13a3c6","is_changed":true}],"pieces_without_part":[]}
The bass, for trumpet
{"files":[{"piece":"march","title":"March","part":"cue.pdf","instrument":"trumpet","lines":["bass"],"sha256":"a56e326571800a4ef2a1d1d9ecd0ea58718ac111fc850a624a3ab89d0c13a3c6","is_changed":false}],"pieces_without_part":[]}
```

The first says that nobody plays the bass, and that Bo could if it were written for trumpet. The second
shows that nothing is uncovered once it is. Bo's folder then has the new file, flagged by `is_changed`,
and his download clears the flag.

## Routes
Anyone can sign up or log in. The other routes need the token that those return, as in the example.

| For anyone | What it does |
|-|-|
| `POST /join`, `POST /login` | Takes a `name` and a `password`, and returns a bearer `token`. |
| `POST /logout`, `DELETE /me` | Ends the session, or closes the account. |
| `GET`, `POST /bands` | Lists your bands, or founds one with a `title` and makes you its arranger. |
| `POST /memberships` | Joins a band, with an invitation's `code`. |

| For the arranger, under `/bands/:band` | What it does |
|-|-|
| `DELETE` | Deletes the band. |
| `GET /students` | Lists the roster, and says whether each student `is_absent` and `has_joined`. |
| `PUT`, `DELETE /students/:student` | Saves a student's `full_name` and a level for each of their `instruments`, or removes them. |
| `POST /students/:student/invitation` | Makes a `code` that works once. This shuts out whoever used the last one, so invite only those who haven't joined. |
| `PUT /absences` | Takes the `students` who are away today. Everyone else is here. |
| `GET /pieces`; `GET`, `PUT`, `DELETE /pieces/:piece` | A piece has a `title`, `essential_lines` and any `other_lines`. |
| `GET`, `PUT`, `DELETE /pieces/:piece/parts/:part` | The body is the part's file. An upload's query has its `instrument`, its `difficulty`, each `line`, and perhaps `alternate=true`. |
| `PUT /pieces/:piece/familiar/:student` | Names the `part` that is familiar to a student. |
| `PUT`, `DELETE /pieces/:piece/pins/:student` | Pins a student to a `part`, or removes their pin. |
| `GET /pieces/:piece/assignments` | Reports who plays what, and the `uncovered` essential lines with `suggestions`. |
| `GET /events` | Lists the events, by date and then name. |
| `GET`, `PUT`, `DELETE /events/:event` | An event has a `title`, a `date` (YYYY-MM-DD), `pieces` in playing order, and the students who'll be `absent`. |
| `GET /events/:event/pieces/:piece/assignments` | Gives the same report for the event's plan. |
| `GET /events/:event/readiness` | Lists the event's `uncovered` lines. Of those who are coming, `covers` has whoever is moved or on an alternate, and `waiting` has whoever has a flagged file. |

| For a student, under `/bands/:band` | What it does |
|-|-|
| `GET /folder` | Lists their `files`, and any `pieces_without_part`. |
| `POST /folder/:piece/download` | Downloads their file for a piece, and clears its flag. |
| `GET /folder/:piece/file` | Fetches the same file, and records nothing. |
| `POST /folder/:piece/received` | Takes a receipt, which confirms the `part` and `sha256` that they hold, and counts as a download. |
| `GET /events` | Lists the events. |
| `GET /events/:event/folder` | Lists their folder for an event, in playing order. |
| `GET /events/:event/folder/:piece/file` | Fetches their file for a piece in the event. |
| `POST /events/:event/folder/:piece/received` | Takes a receipt that counts only in that event. |

Three things may surprise you, and NOTES.md has the finer rules.
- A download clears its flag once the server has handed the file to the network, even if it never
  arrives. To be sure, fetch the file, and then send a receipt with the hash of what arrived.
- A first download makes a regular part familiar even if the student is only covering or pinned, so
  they stay on it afterward. The cure is to name another familiar part for them.
- A plan goes by the familiar parts as they were when it was made. To bring it up to date, put the
  event again.

## Limits
You choose the names of students, instruments, pieces, parts, lines and events. A name has up to 64
lower-case letters, digits, `-`, `_` and `.`, and starts with a letter or a digit. A title or a full
name has up to 200 bytes, and a JSON body up to 64 KiB. Levels and difficulties go from 1 to 100, on a
scale of your own.

An account can be in 10 bands, and store 1 GiB in 100,000 files. A band can have 300 students, with 20
instruments each, 100 pieces, and 20 events whose lists of pieces add up to 200. A piece can have 64
lines and 200 parts, of 50 MiB each, and a line gets up to 20 suggestions. With all of that, putting or
deleting a student takes up to about three seconds, and other changes wait for it.

### Limits of the searches
Choosing parts can be a hard problem, so each search has a limit on its work, and none goes on in the
background. A change to the roster or the absences shares one limit among all the pieces, and the plans
that a change makes share another. So putting one piece again gives it a longer search.

- **Assignments.** If the search is cut short, the report has `"is_best": false`. That's common with 30
  essential lines, dozens of alternates in each piece, and dozens of pieces. More students may then
  change parts than had to, and a suggestion may not fill its line. Fewer lines are covered, or more
  students moved, only if some part carries several essential lines.
- **Newcomers.** `is_best` doesn't show this limit. If some part carries several lines, newcomers can
  miss one that they could have played. In trials with 66 of them and 31 lines, that never happened
  with 10 alternates, but sometimes did with 25 or more when dozens of pieces or plans shared the limit.
  With dozens of alternates or hundreds of newcomers, they can also get an alternate too many, or be
  spread unevenly. Any later change may improve their places.
- **Suggestions.** `is_best` doesn't show this limit either. A suggestion lists further lines only if
  its player has to keep them, but it can list a needless one if some parts carry several essential
  lines. It still fills its line. In trials that happened with about 60 essential lines and dozens of
  alternates that carry two, and never with up to 40 lines and 120 alternates.

## What's proved
`stet prove` proves what follows. The proofs go by what's saved, from an empty store onward. They trust
the libraries for the store, sign-in, files and JSON. They don't rule out a panic or a time limit,
which fails that request and saves nothing.

**Assignments.** After every change, by any route, these hold for today and in each event's plans:
- Each student has at most one part of a piece. They can play it, and they have one if they can play
  any.
- A student who is pinned to a part that they can play has it. No pin outlasts its student or its
  part, and no familiar part outlasts its student.
- If the piece is marked best, no assignments that keep the pins cover more essential lines, or cover
  as many and move fewer students. A plan goes by its event's absences and its own familiar parts.
- Each of an event's pieces has a plan, and no other piece does.

If a piece is marked best and no newcomer has a part in it, each change gives as few students as it can
a different part for today. The function that makes a plan does the same. A search that's cut short
does no worse than the assignments that it started from, if those keep the pins. No search loses a pin
whose student and part are still there. Nothing is proved about lines that aren't essential.

**Reports.** A report shows the saved roster, parts, pins and `is_best`, and today's familiar parts. It
lists exactly the essential lines that nobody who's here plays. Uploading a suggested version under a
new name covers its line, and more essential lines in all, if the piece is marked best before and after
and nothing else has changed. An event's `uncovered`, `covers` and `waiting` have exactly what the
routes above say, and it's marked best exactly when all its plans are.

**Folders.** A folder lists the student's own part of each piece, and flags exactly the files that
match no recorded download or receipt of theirs that counts there. A download or a fetch sends only the
caller's own part, and a fetch saves nothing. A download is recorded only after it's sent, as the
version that was sent. The functions that record a download or a receipt save that version if its
piece is there, and change no other.

**Events stay apart.** The functions that put an event, delete one or record a receipt in one change
nothing outside it. Those that mark today's absences and work out today's assignments change no event.

**Access.** Only its arranger changes a band's roster, pieces, events, assignments or pins, or makes an
invitation. A student can't change another's downloads, receipts or familiar parts, or make an
alternate familiar. An account gets into a band only by founding it or by using up an invitation, which
gives only the place that it was saved for. Founding takes a permission that's given only for the
founding code, if there is one. A band's contents can be opened only by the store's own rules, and by
four functions that refuse an account without the right place in it. The reports, readiness, the folders
and a student's files pass those the caller's own account. This doesn't cover the names that rows are
filed under, or which accounts are in a band.

## What's checked as it runs
No change is saved if it goes over the limits on students, pieces, events or bands, or records a
download or a receipt for anyone but the student who makes it. When a search finds better places for
newcomers, a check makes sure that they can play their parts, that nobody else has moved, and that no
fewer essential lines are covered. The proofs about assignments rely on that check.

## What's only tested
`stet test --scripts` tests the rest, and compares random seasons with a plain model.
- A valid request is accepted and saves what it asked for, and an invalid one is refused.
- Parts become familiar when they should, and pins and familiar parts outlast later changes.
- Downloads and receipts are recorded, and are forgotten only when they should be.
- A piece is planned again when it should be, once, and by the familiar parts of that moment. Every
  list is in the right order.
- The search finishes on a band of ordinary size, starts from the saved assignments, and gets a second
  try when it needs one. The proofs would allow `"is_best": false` every time.
- A search that's cut short still finds the best, if no part carries several essential lines.
- Newcomers play as many lines as they can, with the fewest alternates and the most even spread.
- Each instrument that could help gets a suggestion, with no more lines than it needs.
- The other routes pass on the caller's own account, and any code that they sent. The roster shows who
  has joined.
- No reply or log gives away the founding code, and no reply gives away another band, another
  student's folder or who'll be absent.
- The server copes with crashes, disk faults, overlapping requests, and the largest pieces and files.
