# Reviews
Both bugs below have since been fixed, and so have questions 1, 2 and 8. The owner has decided that
the other questions need no change.

## 2027-01-09, after pins (a07e9c1)
One bug, in spreading new students. None in pins, essential lines, flags or access.

### Bug: new students double a part while another, which they could fill, has nobody
**Input.** In a new band, put `al`, `bo` and `cy`, who play trumpet at levels 3, 2 and 1. Put `march`
with the essential lines `melody` and `harmony`, and the other line `descant`. Nobody is away or
pinned, and nobody has a familiar part. Upload these regular trumpet parts, in this order:

| Part | Difficulty | Line |
|-|-|-|
| `third.pdf` | 1 | `harmony` |
| `second.pdf` | 2 | `melody` |
| `first.pdf` | 3 | `descant` |

**The right answer** is Al on `first.pdf`, Bo on `second.pdf` and Cy on `third.pdf`. NOTES.md says that
such students "take lines that nobody else plays, and then spread evenly over the regular parts", and
the ticket says to spread them "even when that takes more changes". The program gives this answer if
the parts are uploaded as first, second, third.

**What it did.** Al has `second.pdf`, Bo and Cy both have `third.pdf`, and nobody plays the descant.
The report has `"is_best": true`, and no warning, since the line isn't essential. Putting the piece
again changes nothing, and a new event gets the same parts. Once the three download, those become
their familiar parts.

It happened in 9 of the 36 ways to order these uploads and deal out these levels. Of 300 random
sections of 3 to 8 trumpets on these parts, 6 left the descant unplayed when it could have been
played. Another 3 were only uneven: levels 3, 3, 1, 2, 1, 2 got one, two and three players on the
parts, where two on each was possible.

### For the owner to decide
README.md or NOTES.md names each of these. I tried them, and they could hurt someone.
1. **An ignored pin can't be seen, and comes back without warning.** Al, at level 2, is pinned to a
   solo. It's uploaded again at difficulty 3, which gets 204 and moves him back to the melody. No
   route now shows the pin. When his level is later raised to 3, he's back on the solo and the
   melody is uncovered. Should such a pin end, or show in the report?
2. **An event that's put before the first downloads leaves stand-ins out of `covers`.** Al has the
   second part and Bo the first. An event is put with Bo absent, and then both download. The event
   moves Al to the first part, but `is_moved` is false and `covers` is empty until it's planned
   again. He is in `waiting`. Nothing says that the plan is out of date.
3. **A small download clears its flag even if it never arrives.** A client that asked for 100 KB and
   read none of it had its flag cleared. Fetching and then confirming avoids that.
4. **Guesses at the founding code aren't limited.** One account made 5,000 in under two seconds, and
   the right code then worked. A short code is no protection.
5. **A band hangs on one account.** There's no route to reset the arranger's password or to hand the
   band over, and closing the account deleted the band.
6. **A piece that isn't marked best may move a student for nothing.** With 45 students and 40 pieces,
   each with 30 essential lines and 60 alternates, 61 of 320 reports weren't marked best. I put 13 of
   those pieces again: one then moved fewer students, and none covered more lines. With 47 students,
   30 pieces and 20 lines, every report was marked best.

### What I tried
All of it was against the built server.
- About 170,000 random steps in bands of five, with pins, events, receipts, deletions and kills,
  against a separate model that tries every assignment. It compared reports, folders, readiness and
  suggestions, and checked for the fewest moves, changes and alternates. They all agreed. It didn't
  check the even spread, which I tried separately.
- Three shapes of the largest band (300 students, 100 pieces of 200 parts, 200 plans). Nothing ran
  out of time. The slowest timed request, deleting a student, took 1.8 s.
- Eight callers changing pins and absences while the server was killed, three racing for one
  invitation, and students and strangers on the pin routes.
- Odd queries, JSON and dates; conditional, ranged and repeated downloads; an upload and a download
  that break off; a file replaced while it's sent; a stored file cut short; and a full quota.

## 2027-01-09, a second look (b4a6b37)
One small bug, in suggestions. The code hasn't changed, so the bug and the questions above still stand.

### Bug: a report that's marked best suggests a version with a line that it doesn't need
**Input.** In a new band, put these in order, with N counting from 0. Every level and difficulty is 1.
Nobody is away or pinned, and nobody has a familiar part.
- 21 students `sN`, who each play the instrument `i(N mod 12)`.
- `march`, with the essential lines `l0` to `l23`, and then `solo`.
- 24 regular parts `rN`, for `i(N mod 12)`, with the line `lN`.
- 60 alternates `aN`, for `i(N mod 12)`, with the line `l(5 × (N + N div 12) mod 24)`. Where N is a
  multiple of 7, it also has `l((4N + 1) mod 24)`.

The report has `"is_best": true`, and only `solo` is uncovered.

**The right answer** for `i9` is a version with just `solo`. Uploading one puts `s9` on it and leaves
nothing uncovered. NOTES.md says that a suggestion lists further lines "if its player has to keep them
too", and README.md that it has "no more lines than it needs".

**What it did.** It suggested `"lines": ["solo", "l14"]` for `s9`, and listed that last of the 12.
Putting the piece again changes nothing. That version would fill the line, so the harm is only that the
arranger writes two lines into one part for nothing, or passes over a good choice.

It's rare, and I saw it only with 24 or more essential lines and 60 alternates. In random hard pieces
with familiar parts and absences, it was 2 of the 2,301 suggestions that had further lines in a report
marked best.

### For the owner to decide
NOTES.md names each of these. The numbers go on from the last review's.

7. **A stand-in never goes back if his first download is a regular part.** Bo plays trumpet and tuba,
   and has the trumpet part. Cy, the tuba, is away, so Bo gets the regular tuba part and downloads it.
   Cy returns, and Bo stays on tuba, with `is_moved` false. A pin that's removed after his first
   download does the same. The cure is to name another familiar part, but nothing prompts it. Should a
   part become familiar while its student is only covering, or pinned?
8. **Inviting a student again shuts them out, and no route says who has joined.** An arranger who
   makes new codes to reach the stragglers gets 201 for Bo, who has already joined. His folder is 404
   until he uses the new code, and then his files are flagged again. Should the roster show who has an
   account?
9. **Two suggestions can count on the same spare player.** With two trumpets, and `bass` and `solo`
   uncovered, each line gets a one-line suggestion for Al. After both are written and uploaded, `solo`
   is still uncovered.
10. **A piece that isn't marked best can leave a line uncovered for nothing,** which goes further than
    6 above. With 36 students, 12 of them away, and 40 pieces of 30 essential lines and 60 alternates,
    304 of 320 reports weren't marked best. Putting the piece again covered more lines in 10 of those.

### What I tried
All of it was against the built server, and none of it found anything else.
- **Earlier versions.** With no pins, 24,000 random steps got the same answers as the version before
  pins, apart from `is_pinned`. Data from four earlier versions, each killed and then upgraded, kept its
  assignments, flags, sessions and files. Those versions refuse to start on the upgraded data.
- **New students.** In 60,000 small cases, the same absences again changed nothing, a new event agreed
  with today, and brute force found no way to use fewer alternates.
- **Searches that are cut short.** With one line to a part, 240 reports, 164 of them not marked best,
  agreed with a separate matching on lines covered and students moved. On hard pieces, nobody stayed
  moved once everyone was back. All 4,236 suggestions that I uploaded from reports marked best filled
  their line.
- **Files.** The same bytes in several parts, pieces and bands, with some then deleted; getting the
  quota back by deleting or replacing; and chunked, compressed, multipart and partial uploads.
- **Accounts and repeats.** Closing an account just before a kill, taking its name again, old
  invitations, and idempotency keys on uploads, downloads and invitations.
- **Load.** Downloads were recorded while 100 changes to the roster were queued. In six more shapes of
  the largest band, nothing ran out of time. But `PUT /absences` took up to 0.84 s there, and it has
  the default limit of 1 s of CPU time, so a slower machine might refuse it.
