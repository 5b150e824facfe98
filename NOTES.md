# Notes
README.md explains the words that are used here.

## Open questions about the spec
None.

## Rules that must always hold
1. A student has at most one part in a piece, for an instrument that they play and within their
   level on that instrument.
2. A student who is pinned to a part that they can play has it, whoever is away, and even if that
   leaves a line uncovered. Around the pins, the students who are here cover as many essential lines
   as they can, and no more of them leave a familiar part than that takes.
3. Every essential line that nobody here plays is reported, and no other line is.
4. A version that's suggested to the arranger really fills its line once it's uploaded.
5. If every student who has a part also has a familiar one or is pinned, no assignments that are as
   good by rule 2 would have given fewer students a different part from the one that they had before
   the request. Going back to a familiar part is a change like any other.
6. Newcomers play as many lines as they can between them, essential ones first. Nobody else moves
   for that.
7. Rules 1 to 6 hold in each event too, as if exactly its `absent` were away, with today's pins, and
   by the familiar parts as they were when the piece was last planned. Changes are counted from the
   piece's last plan, or from today's assignments if it's new to the event.
8. Whoever is coming to an event, and is off their familiar part there, is in its `covers`. That goes
   by the familiar parts as they are now, as do `familiar_part` and `is_moved` in its reports.
9. A folder flags exactly the files that its student doesn't hold. They hold what they last
   downloaded or confirmed of a piece in the everyday folder, and in an event also what they last
   confirmed there. A fetch changes nothing, and an event's `waiting` agrees with its folders.
10. Setting or removing a pin changes no familiar part. A pin ends only when it's removed or
    replaced, or its part, piece or student is deleted. Until then every report shows it, even while
    it's ignored.
11. A change stays where it belongs. Nothing that a student sends changes who plays what, makes an
    alternate familiar, or changes another student's flags or familiar parts. Nothing done to or in an
    event changes anything outside it, and today's absences change no event.
12. Only the arranger changes a band, including its pins. A student sees only their own folders and
    each event's name, title and date, and nobody outside a band sees any of it.
13. With a founding code set, no band is founded without it.

Rules 2, 4, 5 and 6 may fall short only as README.md says under "Limits of the searches". Even then,
a pinned student has their part.

## Other rules
**Assignments**
- Essential lines all count the same. Nobody leaves a familiar part just to trade one for another,
  or for a line that isn't essential.
- Several students may play the same part. An absent student keeps one to practice, but it covers
  nothing.
- After rule 6, newcomers get as few alternates as will keep that many lines played, and then the most
  even spread, even if those take more changes. That spread has the fewest pairs of students on the
  same regular part, counting those who are away, pinned or familiar with it. Between parts that are
  otherwise as good, a newcomer keeps the one that they had, or else gets the harder.
- A tie that the rules leave may go either way.

**Familiar parts and pins**
- The arranger may name an alternate as familiar.
- A familiar part is ignored while it's deleted or the student can't play it. The next regular part
  that they download while it's theirs then replaces it.
- A student who is taken off the roster loses their familiar parts, so a new one of the same name
  starts with none.
- A pin may be to a regular part or an alternate, and replaces the student's last in that piece.
  Removing a pin that isn't there changes nothing, so no event is planned again.
- Pinning a student to a part that they can't play, or naming it as familiar, gets 409 `cannot_play`.
  If they later can't play it, the pin is ignored until they can, and `is_pinned` is false meanwhile.

**Pieces and suggestions**
- An upload may name only the piece's lines. If a line is later taken out of the piece, parts that
  list it stay as they are. An empty file is refused, and so is a query with an unknown name.
- A line has one suggestion for each instrument of the students who are here and aren't pinned, with
  the least trouble first. None counts on moving a pinned student. An event's are ranked by the
  familiar parts that its plan was made with.
- Each suggestion stands alone. Two lines may count on the same spare player, so look again after
  each upload. A piece that already has 200 parts still gets suggestions, though it has no room.

**Downloads and receipts**
- A file is flagged if it has never been downloaded, or if its bytes or its part's name differ from
  the last download of that piece. Uploading the same bytes again flags nothing.
- A receipt counts as a download of the version that it names, even if that isn't the student's part
  or the piece has no such file. Its hash has no bearing on which part becomes familiar.
- A download doesn't count if it breaks off before the server has sent it all, or if by then its
  session has ended or its account is no longer that student's. Of two that overlap, the one that
  ends last counts. A file can be downloaded again at any time.
- A download or a fetch that starts just as its file is replaced may get 503, and can be tried again.

**Events**
- A piece is planned again when its event is put, a student is put or deleted, the piece or its parts
  change, a familiar part is named in it, or one of its pins is set or removed.
- Readiness's lists go in playing order, and then by the piece's order of lines or the student's name.
  A student is in `waiting` even if they have no account.
- Putting an event takes all four fields, even if a list is empty. A student who is listed twice as
  absent is saved once. The 400 for unknown pieces or students names them all.
- An event counts toward the limits until it's deleted, even after its date.
- A deleted piece leaves every event, and a student who is taken off the roster leaves every `absent`.
  A piece that left an event and came back is new to it.
- A receipt in an event outlasts putting the event again. It's forgotten when its piece leaves the
  event, when the event is deleted, and whenever the student's downloads are.
- A student who'll be absent from an event still has a folder for it.

**Accounts and names**
- An invitation's code doesn't expire. A new one ends the last, and forgets that student's downloads.
  That's also the cure for a student's forgotten password.
- `has_joined` is true exactly while an account holds the student's place. A closed account is cleared
  away within a few seconds.
- A band has one arranger, who can't also be one of its students, and whose password can't be reset.
  Closing that account deletes the band. A student who closes theirs stays on the roster.
- The founding code has to match exactly, is never used up, and never shows in a reply or a log.
  Wrong guesses aren't limited.
- Putting a student, a piece, a part or an event under a name that isn't allowed gets 400 with the
  rule for names. Looking one up gets 404, unless the path is ambiguous, as with `..` or `%2F`, which
  gets 400 whoever sends it.
