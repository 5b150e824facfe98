# Parts for Whoever Shows Up

An HTTP sheet music store that fills each band member's folder from the available parts. When
players are absent, it covers the essential lines first, and moves as few students from their
familiar parts as it can. After that, it changes as few folders as it can. The arranger can pin a
student to a part, and they're then left on it. For a line that nobody can cover, it tells the
arranger which version to write. Concerts and rehearsals can be planned ahead, each with its own
absences and folders.

## Running it
`stet build` writes the server to tmp/main. It listens on `HOST` (127.0.0.1) and `PORT` (8080), and
keeps everything in the folder `DATA` (data).

If strangers can reach it, set `FOUNDING_CODE` to something long, or anyone can found a band and
fill the disk. `POST /bands` then needs it as `code`, and gets 403 `wrong_code` without it. Signing
up, invitations and existing bands need no code. If it's set but empty, the server won't start.

With it running, and no code set:

```sh
S=http://127.0.0.1:8080
field() { python3 -c "import json, sys; print(json.load(sys.stdin)['$1'])"; }
join() { curl -s $S/join --json "{\"name\":\"$1\",\"password\":\"a long password\"}" | field token; }

# The arranger sets up a band.
ANN="Authorization: Bearer $(join ann)"
B=$S/bands/$(curl -s -H "$ANN" $S/bands --json '{"title":"Wind band"}' | field id)
put() { path=$1; shift; curl -s -X PUT -H "$ANN" "$B/$path" "$@"; }
put students/al --json '{"full_name":"Al","instruments":{"trumpet":2}}'
put students/bo --json '{"full_name":"Bo","instruments":{"trumpet":3,"horn":1}}'
put students/cy --json '{"full_name":"Cy","instruments":{"tuba":2}}'
put pieces/march --json '{"title":"March","essential_lines":["melody","bass"]}'
echo "some notes" > part.pdf
put 'pieces/march/parts/trumpet.pdf?instrument=trumpet&difficulty=2&line=melody' -T part.pdf
put 'pieces/march/parts/tuba.pdf?instrument=tuba&difficulty=2&line=bass' -T part.pdf

# Cy is away. The report says that the bass is uncovered, and what would fill it.
put absences --json '{"students":["cy"]}'
curl -s -H "$ANN" $B/pieces/march/assignments
put 'pieces/march/parts/cue.pdf?instrument=trumpet&difficulty=3&line=bass&alternate=true' -T part.pdf

# Bo joins with a code from the arranger, and finds cue.pdf flagged.
BO="Authorization: Bearer $(join bo)"
curl -s -H "$BO" $S/memberships --json "$(curl -s -X POST -H "$ANN" $B/students/bo/invitation)"
curl -s -H "$BO" $B/folder

# He fetches it, and confirms the bytes that arrived, which clears the flag.
curl -sf -H "$BO" -o cue.pdf $B/folder/march/file
HASH=$(sha256sum cue.pdf | cut -c1-64)
curl -s -H "$BO" $B/folder/march/received --json "{\"part\":\"cue.pdf\",\"sha256\":\"$HASH\"}"

# Cy returns, and Bo's folder has trumpet.pdf, flagged.
put absences --json '{"students":[]}'
curl -s -H "$BO" $B/folder

# Cy will miss the spring concert. Bo's folder for it has cue.pdf, and today's is as it was.
put events/spring --json '{"title":"Spring","date":"2027-03-12","pieces":["march"],"absent":["cy"]}'
curl -s -H "$BO" $B/events/spring/folder
curl -s -H "$ANN" $B/events/spring/readiness
```

## Routes
Students, instruments, pieces, parts, lines and events have names that you choose, of up to 64
lower-case letters, digits, `-`, `_` and `.`, starting with a letter or a digit. Levels and
difficulties go from 1 to 100, on a scale of your own.

| Anyone | |
|-|-|
| `POST /join`, `POST /login` | Take `name` and `password`, and return a bearer `token` |
| `POST /logout`, `DELETE /me` | End the session, or close the account |
| `GET /bands`, `POST /bands` | List your bands, or found one with a `title` and any founding `code`, and be its arranger |
| `POST /memberships` | Join a band with an invitation's `code` |

| The arranger, under `/bands/:band` | |
|-|-|
| `DELETE` | Delete the band |
| `GET /students`; `PUT`, `DELETE /students/:student` | The roster: `full_name`, and a level for each of `instruments`. The list also has `is_absent` and `has_joined` |
| `POST /students/:student/invitation` | Make a `code` that works once. This shuts out whoever used the last one |
| `PUT /absences` | The `students` who are away. Everyone else is here |
| `GET /pieces`; `GET`, `PUT`, `DELETE /pieces/:piece` | `title`, `essential_lines`, and any `other_lines` |
| `GET`, `PUT`, `DELETE /pieces/:piece/parts/:part` | The file. An upload takes `instrument`, `difficulty`, each `line`, and `alternate`. Any other name in its query gets 400 |
| `PUT /pieces/:piece/familiar/:student` | Name the `part` that a student knows |
| `PUT`, `DELETE /pieces/:piece/pins/:student` | Pin a student to a `part`, in place of any earlier pin in the piece, or remove their pin |
| `GET /pieces/:piece/assignments` | Who plays what, any `pinned_part` and whether each `is_pinned`, and the `uncovered` lines with `suggestions` |
| `GET /events` | The `events` by date and then name, each with `event`, `title` and `date` |
| `GET`, `PUT`, `DELETE /events/:event` | `title`, `date` (YYYY-MM-DD), `pieces` in playing order, and who'll be `absent` |
| `GET /events/:event/pieces/:piece/assignments` | The same report, for the event's plan |
| `GET /events/:event/readiness` | What the event still lacks |

| A student, under `/bands/:band` | |
|-|-|
| `GET /folder` | Their `files`, each with `is_changed`, and any `pieces_without_part` |
| `GET /folder/:piece/file` | Their file for that piece. This records nothing |
| `POST /folder/:piece/received` | Confirm the `part` and `sha256` that they hold. The file is then flagged exactly when it differs from that |
| `POST /folder/:piece/download` | The same file, and its flag is cleared once it's sent |
| `GET /events` | The same list as the arranger's |
| `GET /events/:event/folder` | Their folder for that event, in playing order |
| `GET /events/:event/folder/:piece/file` | Their file for that piece in the event |
| `POST /events/:event/folder/:piece/received` | A receipt that counts only in that event, and makes no part familiar |

A student's `has_joined` is true exactly while an account holds their place. It's false until their
code is used, after a new invitation, and once their closed account has been cleared away, which takes
a few seconds at most. To reach stragglers, invite only those for whom it's false.

A download clears its flag when the server has handed the whole file to the network. A small one, of
100 KB say, is handed over at once, so its flag clears even if the phone never gets it. The sure way
is to fetch the file and then confirm it, with the hash of the bytes that arrived.

The first regular part that a student downloads or confirms in their everyday folder becomes their
familiar part. **That's so even if they only have it because they're covering or pinned,** and they
then stay on it afterward, with `is_moved` false. The cure is to name another familiar part for them.

A pinned student gets their part, regular or alternate, today and in every event that lists the
piece, whether they're here or away. They don't cover for anyone, even if that leaves an essential
line uncovered, and no suggestion counts on moving them. Everyone else is assigned around the pins,
and `is_best` means the best with those pins. A pin changes no familiar part, and ends when its part,
piece or student is deleted. **A pin never gives a student a part that they can't play.** Setting one
gets 409 `cannot_play`. If the student or the part changes so that they can't, the pin is ignored,
and `is_pinned` is false, until they can again or you remove it. `pinned_part` still shows it, and is
null only if there's no pin.

Each of an event's pieces is planned by today's rules, as if exactly its `absent` were away. A piece
is planned again when you put the event, put or delete a student, change that piece or its parts,
name a familiar part in it, or set or remove one of its pins. **Who plays what, and `is_best`, go by
the familiar parts as they were when it was last planned.** So a part that a student has learned since
then moves nobody until, say, you put the event again. But it shows at once in `familiar_part`,
`is_moved` and `covers`. An event's file is flagged unless it matches the student's last download or
receipt in the everyday folder, or their last receipt in that event.

An event's readiness has these. Its lists go in playing order, and then by the piece's order of lines
or the student's name.
- `uncovered`: the `piece` and `line` of each uncovered essential line.
- `covers`: the `piece`, `student` and `part` wherever someone who's coming is moved or on an alternate.
- `waiting`: the same wherever someone who's coming has a flagged file, with or without an account.
- `is_best`: whether every piece's plan is.

Newcomers, who have no familiar part or pin in a piece, play as many otherwise unplayed lines as
they can between them, with as few alternates as that takes. Then they're spread over the regular
parts as evenly as their levels allow. Nobody else moves for this, but new students may. So a piece
that has any doesn't always change as few folders as it could, even if it's marked best.

## Limits of the searches
Choosing parts is a set cover, so the search for the best choice has a limit. If it's reached, the
report has `"is_best": false`. That's common with 30 essential lines, dozens of alternates in each
piece, and dozens of pieces. The assignments are then the best that were found, which is still the
best of all unless some part carries several essential lines. A change to the roster shares the
limit among all pieces, so putting one piece again gives it a longer search. The plans that a change
makes share a second limit, so events never shorten today's search.

**Placing new students has limits of the same kind, and `is_best` doesn't show when they're reached.**
- They can leave a line unplayed that they could have played, but only if some part carries several
  lines. In trials with 66 new students and 31 lines, it never happened to a piece with 10 alternates.
  With 25 or more, it sometimes did, if dozens of pieces or plans shared the limit.
- They can get an alternate too many, or be spread less evenly than they could be, if a piece has
  dozens of alternates, or hundreds of new students with many parts to choose from.

Putting the piece again gives these a longer search too, and any later change may take them further.
It also places them afresh if an earlier version of the server placed them.

A line has up to 20 suggestions.
A suggestion lists further lines only if its player has to keep them. **Finding that out has a limit
too, even in a report that's marked best.** It matters only if some parts carry several essential
lines, and the version still fills its line. In trials, no needless line was listed with up to 40
essential lines and 120 alternates. It did happen with about 60 lines and dozens of alternates that
carry two.

An account can be in 10 bands, and store 1 GiB in 100,000 files. A band can have 300 students, with
20 instruments each, 100 pieces, and 20 events whose lists of pieces add up to 200. A piece can have
64 lines and 200 parts, of 50 MiB each. With all of that, putting or deleting a student takes up to
about three seconds, and other changes wait for it.

## What's proved
The proofs are about calls that return, so they don't rule out a panic or a time limit, which fails
that request and saves nothing. They trust the libraries for the store, sign-in, files and JSON.

They go by the roster, absences, parts, pins and familiar parts that are saved. That a request saves
what you asked for, and that your pins and familiar parts outlast later changes, is only tested.

**Saved assignments.** After every change, by any route, these hold of each piece as it's saved:
- Each student has at most one part, for an instrument that they play and within their level, and
  has one if there's any that they could play.
- A student who is pinned to a part that they can play has it, whoever is away.
- Unless the piece is marked `"is_best": false`, no way to hand out its parts that keeps the pins
  covers more essential lines, or covers as many with fewer students off their familiar parts.
  Nothing is proved about lines that aren't essential, or about how evenly new students are spread.
- Nobody who has left the roster has a part, a familiar part or a pin, and no pin is to a deleted part.

That's proved from an empty store onward. Data that an earlier version saved isn't read again to
check it.

Two things are also proved of the step that works the assignments out again. If its search is cut
short, it does no worse than the assignments that it started from, provided that those keep the pins.
And it loses no pin whose student and part are still there.

**Fewest changes.** This is about a piece that's marked best, in which every student who has a part
also has a familiar one or is pinned.
- Each change, by any route, gives as few students as it can a different part for today. Changing
  fewer would break a pin, cover fewer essential lines, or take more students off their familiar parts.
- The function that makes a plan for an event does the same, counting from the piece's saved plan, or
  from today's assignments if it has none. That a request saves only one plan for it is only tested.

**Events.**
- After every change, each of an event's pieces has a plan, and no other piece does. The four rules
  under "Saved assignments" hold of each plan, with exactly the event's `absent` away and with today's
  pins. They go by the familiar parts that were saved with the plan, which may be older than today's.
- The functions that put an event, delete one or record a receipt in one change nothing outside that
  event. Those that mark today's absences and work out today's assignments change nothing in any
  event. A student can't change an event's details or its plans.
- Readiness has exactly the essential lines that nobody who's coming plays, and is marked best
  exactly when every plan is. `waiting` has exactly the files that are flagged in the folders of
  those who are coming. `covers` has exactly those who are coming and are on an alternate, or off
  the part that's familiar to them today.

**The arranger's report,** for today or for an event.
- It has the saved roster, parts and `is_best`, and its uncovered lines are exactly the essential
  ones that nobody who's here plays. An event's goes by its own plan and absences. `is_pinned` is
  true exactly for those who are pinned to a part that they can play, and `pinned_part` is the saved
  pin, whether they can or not.
- `familiar_part` is today's familiar part, if the student can play it, and `is_moved` is true
  exactly when they have one and aren't on it.
- Uploading a suggested version under a new name covers its line, and more essential lines in all.
  That's proved if the report is marked best both before and after, and nothing else has changed.

**A student's folder.**
- It lists each of the band's pieces, or the event's, with the student's own saved part if they have
  one. A file is flagged exactly when it differs from their recorded download of that piece, and in
  an event from their recorded receipt there too.
- A download or a fetch sends only the caller's own part, and a fetch saves nothing. A download is
  recorded only after the library has sent it with status 200, as the version that was sent and for
  the student whose part it was. That changes no other download.
- Given a student's receipt for one of the band's pieces, the function that records it saves that
  version as their download. The one for an event saves it as their receipt there, and changes no
  other.

**Who may do what.**
- Outside src/state.stet, code can add a band only with a permission that one function gives. That
  function gives it exactly when the server has no founding code, or is passed the same code.
- Only its arranger changes a band's roster, pieces or events, moves a student to another part, sets
  or removes a pin, or makes an invitation. A student can't change another's downloads, receipts or
  familiar parts, or make an alternate familiar. An account gets into a band only by founding it or by
  using up an invitation. Given a code's hash, the function that accepts it gives out only the place
  that was saved with that hash.
- The function behind `has_joined` is true exactly when some account has that student's place. That
  the roster shows its answer, and when a place is lost, is only tested.
- Apart from the store's own rules, a band's title, students, pieces, events, assignments, downloads
  and receipts can be opened only through four functions, which refuse an account without the right
  place in the band, and give an outsider 404. The reports, readiness, the folders and the sending of
  a student's file are proved to pass them the caller's account. This doesn't cover the names that
  rows are filed under, or which accounts are in a band.

## What's checked as it runs
No change is saved if it goes over the limits on students, pieces, events or bands, or if it records
a download or a receipt for anyone but the student who makes it. Each change is also checked for a
part in today's assignments that doesn't suit its student, and for who may make it, though those are
proved.

Each time that a search finds better places for new students, a check makes sure that each can play
their part, that nobody else has moved, and that no fewer essential lines are covered. The proofs about
saved assignments rely on that check.

## What's only tested
- That the search finishes on bands of ordinary size, and that a piece which needs more steps gets a
  second search. The proofs would allow `"is_best": false` every time.
- That a search which is cut short still finds the best, if no part has several essential lines.
- That valid changes are accepted and save what was asked for, that a search which is cut short
  starts from the saved assignments, and when a regular part becomes familiar. src/season.tests
  compares reports and folders with a plain model over random seasons.
- That setting or removing a pin saves just that and changes no familiar part, which pins are refused,
  and that a pin outlasts the arranger's other changes. The model covers pins too.
- That new students play as many lines as they can, with the fewest alternates and the most even
  spread, and that with no alternates or just one regular part, they change no more than that takes.
  Small sections are compared with every way to place them, and a whole band whose parts have one line
  each with a maximum matching.
- That each instrument of an unpinned student who's here gets a suggestion, with no more lines than it
  needs. Small pieces are compared with every seating, and hard ones are built with a known answer.
- That a finished download or a receipt is recorded, which receipts are refused, and that downloads
  are forgotten only with their piece or their student's account.
- In an event: when a piece is planned again, that its plan takes the familiar parts of that moment,
  the order of every list, which events are refused, that a student who has left drops out of
  `absent`, and when receipts are forgotten. The model covers events too.
- That the other routes pass the caller's account, that joining passes the hash of the code that was
  sent, and that no reply tells a student about another's folder or who'll be absent, or one band
  about another.
- That the founding code is read from its setting, that `POST /bands` passes the code that was sent,
  and that the code is in no reply or log.
- That an upload's unknown names are refused, and that a name which isn't allowed gets the rule.
- Crashes, disk faults, overlapping requests, and the largest band, piece, file and set of events.
