# Notes

## Rules that must always hold
1. Every scenario gives each remaining game exactly one winner, really does put the club where it
   says, and has a final table that adds up.
2. The club is declared out only with a group of rivals whose exact average proves it. It's never
   told that a finish is out of reach when some set of results would give it that finish.
3. Finishing level at the top is always distinguished from finishing alone.
4. The fewest wins needed is exact: that many can be enough, and fewer never are.
5. Whatever is called sure or certain holds in every set of results, and fewer wins wouldn't
   guarantee it.
6. The club is told that its game can't matter only if no results would make it matter. When it's
   shown that the game matters, every other game has exactly one winner, and the two endings differ
   in the club's finish and in that one result alone.
7. An answer with `--brief` is exactly one line, and every number in it is one that the full report
   gives.
8. A file with no `[games]` heading never gets a verdict, and one that has the heading is never told
   that it's missing.
9. A file with two `[standings]` headings never gets a verdict.
10. Below the first heading, a line is skipped only if it's blank or a comment, whose `#`, or run of
    them, is followed by a space or ends the line.
11. Adding direction marks (U+200E, U+200F or U+061C) to a name never changes an answer.

## Other rules

### The reports
- Total wins alone decide the order, with no tiebreakers or win percentages. Every other team in the
  standings is the club's rival.
- The scenario for a tie is shown only if a tie is the club's best finish, or takes fewer wins than
  finishing alone.
- A scenario's results keep the file's order.
- A proof's group of rivals has none to spare, but it needn't be the smallest group that would do.
- Games have no dates, so every other game counts for a trip, even one that's played after it.
- The brief line is never cut short, however many rivals there are.
- In the brief line's list of rivals, "and" is a whole word when spaces or punctuation set it off,
  so `Rock-and-Roll` is quoted. Only the ASCII comma counts as a comma, and a double quote in a name
  is printed as it is.

### The file
- The file is UTF-8, and its lines end with LF or CR LF. A line with another line ending inside it,
  such as a lone CR or a vertical tab, is refused, since it could hide a team or invent one.
- A heading counts wherever it stands in the file, in any case, and with spaces inside its brackets
  or around them. In a comment or a team's name, it doesn't count.
- Both teams in a game have to be in the standings, once each, before the game names them.
- A team's wins, and the whole league's remaining games, can each be up to 4,294,967,295.
- A tab or a no-break space counts as the space after a comment's `#`.

### Names and invisible characters
- Names match whatever their case, spacing and invisible characters, except that the Turkish ı and İ
  match only themselves. A name can't have a colon, a control character or the word "vs" in it.
- Direction marks are invisible characters, but names are printed without them, in messages too.
  Direction overrides, embeddings and isolates are control characters.
- An invisible character is also ignored at either end of a line. One that's in a count, inside a
  heading's brackets, or between a comment's `#` and the space that it needs gets its line refused.

### Mistakes
- Where there are several mistakes, the first of these is reported: a line that can't be read, with
  its number, no teams in the standings, the missing `[games]` heading, a club that isn't one of the
  teams, an opponent that isn't, no game left between the two. The last is refused even if the club
  is out.
- An opponent's name that's given but empty, as in `--trip ""`, is an unknown team, as an empty
  club's is.
- `--trip` with nothing after it is a wrong command line. So is `--brief`, or any other option,
  between `--trip` and its opponent, which gets a message about a value that starts with a dash.
