# Notes

## Open questions about the spec
None.

## Rules that must always hold
1. A student has at most one part in a piece, for an instrument that they play and within their
   level on that instrument.
2. No essential line goes uncovered if the players who are here could cover more of them, and no
   more students leave a familiar part than that takes. Pinned students stay on their parts, even if
   that leaves a line uncovered.
3. Every essential line that nobody here plays is reported, and no other line is.
4. A version that's suggested to the arranger really fills its line once it's uploaded.
5. The everyday folder flags exactly the files that differ from what the student last downloaded or
   confirmed there. Fetching a file without confirming it changes nothing.
6. A student sees only their own folders and each event's name, title and date. Only the arranger
   changes a band, and nobody outside a band sees any of it.
7. Nothing that a student sends makes an alternate familiar, moves anyone to another part, or changes
   another student's flags or familiar parts.
8. With a founding code set, no band is founded without it.
9. Rules 1 to 4 and 15 hold in each event too, as if exactly its `absent` were away, and by the
   familiar parts as they were when the piece was last planned.
10. Nothing done to or in an event changes today's assignments, flags or familiar parts, or another
    event. Neither today's absences nor anything that a student sends changes an event's assignments.
11. An event's folder flags exactly the files that match neither the student's last download or
    receipt of that piece in the everyday folder, nor their last receipt for it in that event.
    `waiting` agrees with the folders.
12. If every student who has a part also has a familiar one or is pinned, no assignments that keep the
    pins and are as good by rule 2 would have given fewer students a different part from the one that
    they had before the request. Going back to a familiar part is a change like any other. In an
    event, it's counted from the piece's last plan, or from today's assignments if it's new to the
    event. Rule 2 never gives way to save a change.
13. A student who is pinned to a part that they can play has it, today and in every event that lists
    the piece. No absence moves them.
14. Only the arranger sets or removes a pin, and that changes no familiar part. A pin ends when its
    part, piece or student is deleted. Until then every report shows it, even while it's ignored.
15. Students with no familiar part or pin play as many lines as they can between them, essential ones
    first. Nobody else moves for that.
16. Whoever is coming to an event, and is off their familiar part there, is in its `covers`. That goes
    by the familiar parts as they are now, as do `familiar_part` and `is_moved` in its reports.
17. No download changes who plays what, today or in an event.

Rules 2, 4 and 12 may fall short only for a piece whose report says `"is_best": false`, and rule 2
only if one of its parts also carries several essential lines. Rule 15 may fall short only if a part
carries several lines and the search for it is cut short, which `is_best` doesn't show.

## Other rules
- Every change is answered at once, so a hard piece may get `"is_best": false`. No search goes on in
  the background.
- A download is one file. There's no archive of a folder.
- Today's absences have no dates. The arranger keeps one list of who is away now, and one for each
  event.
- Essential lines all count the same. Nobody leaves a familiar part just to trade one for another,
  or for a line that isn't essential.
- Several students may play the same part.
- Among equally good assignments, the one that changes least wins, so whoever is covering a line goes
  on doing so, or takes the next one that needs cover. A tie that's left may go either way.
- After rule 15, students with no familiar part or pin get as few alternates as will keep that many
  lines played, and then spread over the regular parts as evenly as their levels allow, even if those
  take more changes. The most even spread has the fewest pairs of students on the same regular part,
  counting those who are away, pinned or familiar with it. Between parts that are otherwise as good,
  such a student keeps the one that they had, or else gets the harder.
- A student's familiar part is the first regular part that they download for a piece while it's
  theirs, unless the arranger names another. The arranger may name an alternate, and an alternate
  that's already saved as familiar stays so.
- A familiar part is ignored while it's deleted or the student can't play it. The next regular part
  that they download then replaces it.
- A student who is taken off the roster loses their familiar parts, so a new one of the same name
  starts with none.
- A pin outlasts putting its piece, its part or its student again. Removing a pin that isn't there
  changes nothing, so no event is planned again.
- A pinned student's download makes a part familiar just as anyone's does.
- An absent student keeps a part to practice, but it covers nothing.
- Putting a student, a piece, a part or an event under a name that isn't allowed gets 400 with the
  rule for names. Looking one up gets 404, unless the path is ambiguous, as with `..` or `%2F`, which
  gets 400 whoever sends it.
- An upload may name only the piece's lines. If a line is later taken out of the piece, parts that
  list it stay as they are. An empty file is refused.
- A line has up to 20 suggestions, one for each instrument of the students who are here and aren't
  pinned, with the least trouble first. With no such student, there are none. One lists further lines
  only if its player has to keep them too, within the limit that README.md gives.
- Each suggestion stands alone. Two lines may count on the same spare player, so look again after
  each upload. A piece that already has 200 parts still gets suggestions, though it has no room.
- A file is flagged if it has never been downloaded, or if its bytes or its part's name differ from
  the last download of that piece. Uploading the same bytes again flags nothing.
- A receipt counts as a download of the version that it names, even if that isn't the student's part
  or the piece has no such file. Its hash has no bearing on which part becomes familiar.
- A download doesn't count if it breaks off before the server has sent it all, or if by then its
  session has ended or its account is no longer that student's. Of two that overlap, the one that
  ends last counts. A file can be downloaded again at any time.
- A download or a fetch that starts just as its file is replaced may get 503, and can be tried again.
- An invitation's code doesn't expire. A new one ends the last, shuts out the account that used it,
  and forgets that student's downloads. That's also the cure for a student's forgotten password.
- A band has one arranger, who can't also be one of its students, and whose password can't be reset.
  Closing that account deletes the band. A student who closes theirs stays on the roster.
- Putting an event takes all four fields, even if a list is empty. A student who is listed twice as
  absent is saved once. The 400 for unknown pieces or students names them all.
- Nothing happens when an event's date passes, so it counts toward the limits until it's deleted.
- A deleted piece leaves every event, and a student who is taken off the roster leaves every `absent`.
- An event's suggestions are ranked by the familiar parts that its plan was made with.
- A piece that left an event and came back is new to it.
- A receipt in an event counts only there, and makes no part familiar. It outlasts putting the event
  again. It's forgotten when its piece leaves the event, when the event is deleted, and whenever the
  student's downloads are.
- A student who'll be absent from an event still has a folder for it, but is never in its `covers` or
  `waiting`.
- The founding code has to match exactly, is never used up, and never shows in a reply or a log.
  Wrong guesses aren't limited.
