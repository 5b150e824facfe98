# Notes

## Open questions about the spec
- **What makes a part familiar?** Here it's the first part that a student downloads for a piece,
  unless the arranger names another. So a student who covers a line goes back to their own part
  when the absent player returns.
- **Is a download one file or the whole folder?** Here it's one file, so a flag stays until that
  file has been fetched. The folder is a list of links, and there's no archive of it.
- **Do absences have dates?** Here they don't. The arranger keeps one list of who is away now.

## Rules that must always hold
1. A student has at most one part in a piece, for an instrument that they play and within their
   level on that instrument.
2. No essential line goes uncovered if the players who are here could cover more of them, and no
   more students leave a familiar part than that takes.
3. Every essential line that nobody here plays is reported, and no other line is.
4. A version that's suggested to the arranger really fills its line once it's uploaded.
5. A folder flags exactly the files that differ from what the student last downloaded.
6. A student sees only their own folder, only the arranger changes a band, and nobody outside a band
   sees any of it.
