# Reviews

## 2027-01-09, after pins (a07e9c1)
One bug, in spreading new students. None in pins, essential lines, flags or access.

### Bug: new students double a part while another, which they could fill, has nobody
**Input.** In a new band, put `al`, `bo` and `cy`, who play trumpet at levels 3, 2 and 1. Put `march`
with the essential lines `melody` and `harmony`, and the other line `descant`. Nobody is away or
pinned, and nobody has a familiar part. Upload these regular trumpet parts, in this order:

| Part | Difficulty | Line |
|-|-|-|
| `third.pdf` | 1 | `harmony` |
| `second.pdf` | 2 | `melody` |
| `first.pdf` | 3 | `descant` |

**The right answer** is Al on `first.pdf`, Bo on `second.pdf` and Cy on `third.pdf`. NOTES.md says that
such students "take lines that nobody else plays, and then spread evenly over the regular parts", and
the ticket says to spread them "even when that takes more changes". The program gives this answer if
the parts are uploaded as first, second, third.

**What it did.** Al has `second.pdf`, Bo and Cy both have `third.pdf`, and nobody plays the descant.
The report has `"is_best": true`, and no warning, since the line isn't essential. Putting the piece
again changes nothing, and a new event gets the same parts. Once the three download, those become
their familiar parts.

It happened in 9 of the 36 ways to order these uploads and deal out these levels. Of 300 random
sections of 3 to 8 trumpets on these parts, 6 left the descant unplayed when it could have been
played. Another 3 were only uneven: levels 3, 3, 1, 2, 1, 2 got one, two and three players on the
parts, where two on each was possible.

### For the owner to decide
README.md or NOTES.md names each of these. I tried them, and they could hurt someone.
1. **An ignored pin can't be seen, and comes back without warning.** Al, at level 2, is pinned to a
   solo. It's uploaded again at difficulty 3, which gets 204 and moves him back to the melody. No
   route now shows the pin. When his level is later raised to 3, he's back on the solo and the
   melody is uncovered. Should such a pin end, or show in the report?
2. **An event that's put before the first downloads leaves stand-ins out of `covers`.** Al has the
   second part and Bo the first. An event is put with Bo absent, and then both download. The event
   moves Al to the first part, but `is_moved` is false and `covers` is empty until it's planned
   again. He is in `waiting`. Nothing says that the plan is out of date.
3. **A small download clears its flag even if it never arrives.** A client that asked for 100 KB and
   read none of it had its flag cleared. Fetching and then confirming avoids that.
4. **Guesses at the founding code aren't limited.** One account made 5,000 in under two seconds, and
   the right code then worked. A short code is no protection.
5. **A band hangs on one account.** There's no route to reset the arranger's password or to hand the
   band over, and closing the account deleted the band.
6. **A piece that isn't marked best may move a student for nothing.** With 45 students and 40 pieces,
   each with 30 essential lines and 60 alternates, 61 of 320 reports weren't marked best. I put 13 of
   those pieces again: one then moved fewer students, and none covered more lines. With 47 students,
   30 pieces and 20 lines, every report was marked best.

### What I tried
All of it was against the built server.
- About 170,000 random steps in bands of five, with pins, events, receipts, deletions and kills,
  against a separate model that tries every assignment. It compared reports, folders, readiness and
  suggestions, and checked for the fewest moves, changes and alternates. They all agreed. It didn't
  check the even spread, which I tried separately.
- Three shapes of the largest band (300 students, 100 pieces of 200 parts, 200 plans). Nothing ran
  out of time. The slowest timed request, deleting a student, took 1.8 s.
- Eight callers changing pins and absences while the server was killed, three racing for one
  invitation, and students and strangers on the pin routes.
- Odd queries, JSON and dates; conditional, ranged and repeated downloads; an upload and a download
  that break off; a file replaced while it's sent; a stored file cut short; and a full quota.
