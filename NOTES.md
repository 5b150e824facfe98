# Notes

## Open questions about the spec
- **What makes a part familiar?** Here it's the first part that a student downloads for a piece,
  unless the arranger names another. So a student who covers a line goes back to their own part
  when the absent player returns.
- **Is a download one file or the whole folder?** Here it's one file, so a flag stays until that
  file has been fetched. The folder is a list of files, and there's no archive of it.
- **Do absences have dates?** Here they don't. The arranger keeps one list of who is away now.

## Rules that must always hold
1. A student has at most one part in a piece, for an instrument that they play and within their
   level on that instrument.
2. No essential line goes uncovered if the players who are here could cover more of them, and no
   more students leave a familiar part than that takes.
3. Every essential line that nobody here plays is reported, and no other line is.
4. A version that's suggested to the arranger really fills its line once it's uploaded.
5. A folder flags exactly the files that differ from what the student last downloaded.
6. A student sees only their own folder, only the arranger changes a band, and nobody outside a band
   sees any of it.

Rules 2 and 4 may fall short only for a piece whose report says `"is_best": false`.

## Other rules
- Essential lines all count the same. Nobody leaves a familiar part just to trade one for another,
  or for a line that isn't essential.
- Several students may play the same part.
- Among equally good assignments, the one that changes least wins, so whoever is covering a line goes
  on doing so.
- Students with no familiar part take lines that nobody else plays, and then spread evenly over the
  regular parts. They get an alternate only if it adds a line or is all that they can play.
- A familiar part is ignored while it's deleted or the student can't play it. The next part that they
  download then replaces it.
- A student who is taken off the roster loses their familiar parts, so a new one of the same name
  starts with none.
- An absent student keeps a part to practice, but it covers nothing.
- An upload may name only the piece's lines. If a line is later taken out of the piece, parts that
  list it stay as they are. An empty file is refused.
- A line has up to 20 suggestions, one for each instrument that's here, with the least trouble first.
  One lists further lines if its player has to keep them too. With nobody here, there are none.
- Each suggestion stands alone. Two lines may count on the same spare player, so look again after
  each upload.
- A file is flagged if it has never been downloaded, or if its bytes or its part's name differ from
  the last download of that piece. Uploading the same bytes again flags nothing.
- A download counts once the server has handed the whole file to the network. One that breaks off
  before that stays flagged. A file can be downloaded again at any time.
- An invitation's code doesn't expire. A new one ends the last, shuts out the account that used it,
  and forgets that student's downloads. That's also the cure for a student's forgotten password.
- A band has one arranger, who can't also be one of its students, and whose password can't be reset.
  Closing that account deletes the band. A student who closes theirs stays on the roster.
