# Parts for Whoever Shows Up

An HTTP sheet music store that fills each band member's folder from the available parts. When
players are absent, it covers the essential lines first, and moves as few students from their
familiar parts as it can. For a line that nobody can cover, it tells the arranger which version to
write.

## Running it
`stet build` writes the server to tmp/main. It listens on `HOST` (127.0.0.1) and `PORT` (8080), and
keeps everything in the folder `DATA` (data). With it running:

```sh
S=http://127.0.0.1:8080
field() { python3 -c "import json, sys; print(json.load(sys.stdin)['$1'])"; }
join() { curl -s $S/join --json "{\"name\":\"$1\",\"password\":\"a long password\"}" | field token; }

# The arranger sets up a band.
ANN="Authorization: Bearer $(join ann)"
B=$S/bands/$(curl -s -H "$ANN" $S/bands --json '{"title":"Wind band"}' | field id)
put() { path=$1; shift; curl -s -X PUT -H "$ANN" "$B/$path" "$@"; }
put students/al --json '{"full_name":"Al","instruments":{"trumpet":2}}'
put students/bo --json '{"full_name":"Bo","instruments":{"trumpet":3,"horn":1}}'
put students/cy --json '{"full_name":"Cy","instruments":{"tuba":2}}'
put pieces/march --json '{"title":"March","essential_lines":["melody","bass"]}'
echo "some notes" > part.pdf
put 'pieces/march/parts/trumpet.pdf?instrument=trumpet&difficulty=2&line=melody' -T part.pdf
put 'pieces/march/parts/tuba.pdf?instrument=tuba&difficulty=2&line=bass' -T part.pdf

# Cy is away. The report says that the bass is uncovered, and what would fill it.
put absences --json '{"students":["cy"]}'
curl -s -H "$ANN" $B/pieces/march/assignments
put 'pieces/march/parts/cue.pdf?instrument=trumpet&difficulty=3&line=bass&alternate=true' -T part.pdf

# Bo joins with a code from the arranger, finds cue.pdf flagged, and downloads it.
BO="Authorization: Bearer $(join bo)"
curl -s -H "$BO" $S/memberships --json "$(curl -s -X POST -H "$ANN" $B/students/bo/invitation)"
curl -s -H "$BO" $B/folder
curl -s -X POST -H "$BO" -OJ $B/folder/march/download
```

## Routes
Students, instruments, pieces, parts and lines have names that you choose, of up to 64 lower-case
letters, digits, `-`, `_` and `.`. Levels and difficulties go from 1 to 100, on a scale of your own.

| Anyone | |
|-|-|
| `POST /join`, `POST /login` | Take `name` and `password`, and return a bearer `token` |
| `POST /logout`, `DELETE /me` | End the session, or close the account |
| `GET /bands`, `POST /bands` | List your bands, or found one with a `title` and be its arranger |
| `POST /memberships` | Join a band with an invitation's `code` |

| The arranger, under `/bands/:band` | |
|-|-|
| `DELETE` | Delete the band |
| `GET /students`; `PUT`, `DELETE /students/:student` | The roster: `full_name`, and a level for each of `instruments` |
| `POST /students/:student/invitation` | Make a `code` that works once |
| `PUT /absences` | The `students` who are away. Everyone else is here |
| `GET /pieces`; `GET`, `PUT`, `DELETE /pieces/:piece` | `title`, `essential_lines`, and any `other_lines` |
| `GET`, `PUT`, `DELETE /pieces/:piece/parts/:part` | The file. An upload takes `instrument`, `difficulty`, each `line`, and `alternate` |
| `PUT /pieces/:piece/familiar/:student` | Name the `part` that a student knows |
| `GET /pieces/:piece/assignments` | Who plays what, and the `uncovered` lines with `suggestions` |

| A student, under `/bands/:band` | |
|-|-|
| `GET /folder` | Their `files`, each with `is_changed`, and any `pieces_without_part` |
| `POST /folder/:piece/download` | Their file for that piece. This clears its flag |

Choosing parts is a set cover, so the search for the best choice has a limit. If it's reached, the
assignments are the best that were found, and the report has `"is_best": false`. That takes dozens of
essential lines with many alternates or absences. A change to the roster shares the limit among all
pieces, so putting one piece again gives it a longer search.

An account can be in 10 bands and store 1 GiB. A band can have 300 students, with 20 instruments
each, and 100 pieces. A piece can have 64 lines and 200 parts, of 50 MiB each.

## What's proved
- When parts are assigned, each student gets at most one, for an instrument that they play and within
  their level, and gets one if there's any that they could play.
- For given assignments, the uncovered lines are exactly the essential ones that nobody who's here
  plays.
- A file counts as changed exactly when it differs from the student's recorded download of that
  piece. Recording a download clears the flag for just that version of that piece.
- Apart from the store's own rules, a band's rows can be opened only by functions that refuse an
  account without the right place in the band. Passing them the caller's account is only tested.

## What's checked as it runs
No change is saved if it leaves a student on a part that doesn't suit them, lets anyone but the
arranger change a band's roster, pieces or assignments, or lets one student change another's
downloads.

## What's only tested
- That as many essential lines are covered as can be, with the fewest students moved. This is
  compared with trying every assignment, on small random bands.
- That a suggested version fills its line.
- That the routes pass the right data to the proved functions, and send what they return. That
  includes reassigning after each change, and recording the version that was really sent.
- That students see only their own files, and bands nothing of each other's.
- Crashes, disk faults, overlapping requests, and the largest band, piece and file.
