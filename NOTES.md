# Notes

## Open questions
- Is "and" a whole word when punctuation sets it off, as in `Rock-and-Roll` or `Hove (and Hull)`?
  For now it is, as it would be in a search, so the brief line's list of rivals quotes those names.

## Rules that must always hold
1. Every scenario gives each remaining game exactly one winner.
2. Our club is declared out only with a group of rivals whose exact average proves it.
3. Finishing level at the top is always distinguished from finishing alone.
4. We're never told that a finish is out of reach when some set of results would give it to us.
5. A scenario really does put us where it says, and its final table adds up.
6. The fewest wins needed is exact: that many can be enough, and fewer never are.
7. A file with no `[games]` heading never gets a verdict.
8. No file that has the heading is told that it's missing.
9. We're told that our game can't matter only if no results would make it matter.
10. When we're shown that it matters, every other game has exactly one winner, and the two endings
    differ in our finish and in that one result alone.
11. Whatever is called sure or certain holds in every set of results, and fewer wins wouldn't
    guarantee it.
12. An answer with `--brief` is exactly one line.
13. Every number in that line is one that the full report gives.
14. Below the first heading, a line is skipped only if it's blank or a comment, whose `#`, or run of
    them, is followed by a space or ends the line.
15. A file with two `[standings]` headings never gets a verdict.
16. Adding direction marks (U+200E, U+200F or U+061C) to a name never changes an answer.

## Other rules
- The fewest wins needed assumes that the other results go the club's way. The wins that make a
  finish certain assume nothing, not even which of its games the club wins. A club that's out isn't
  shown those.
- The first line calls the club sure of a finish just when it can't finish below the top.
- A game can matter if, for some results of all the other games, winning it and losing it give the
  club different finishes: first alone, level at the top or below the top. What it means for other
  teams doesn't count. Games have no dates, so every other game counts, even one played after it.
- The trip's game is one from the last line that has any left for the pair, home or away. Their
  other meetings count as other games.
- An opponent's name that's given but empty, as in `--trip ""`, is an unknown team, as an empty
  club's is. Only `--trip` with nothing after it is a wrong command line.
- If some results make the trip's game the difference between first alone and below the top, the
  ones that are shown do.
- The brief line leaves out the fewest wins for a finish that the club is already sure of. Wherever
  it gives them, it has the report's condition. It's never cut short, however many rivals there are.
- In the brief line's list of rivals, only the ASCII comma counts as a comma, and a double quote in
  a name is printed as it is. Reports and messages add no quotes to the names that they list.
- `--brief` can't come between `--trip` and its opponent. There, as with any option, the command
  line is refused with a message about a value that starts with a dash.
- Total wins alone decide the order, with no tiebreakers or win percentages.
- Both sides of every game are in the standings, and every other team there is the club's rival.
- A proof is short enough if it needs every rival that it names. It needn't be the smallest.
- A heading counts wherever it stands in the file, in any case, and with spaces inside its brackets
  or around them. In a comment or a team's name, it doesn't count.
- Where there are several mistakes, the first of these is reported: a line that can't be read, no
  teams in the standings, the missing `[games]` heading, a club that isn't one of the teams, an
  opponent that isn't, no game left between the two. The last is refused even if the club is out.
- A team's wins, and the whole league's remaining games, can each be up to 4,294,967,295.
- The scenario for a tie is shown only if a tie is the club's best finish, or takes fewer wins than
  finishing alone.
- Names match whatever their case, spacing and invisible characters, except that the Turkish ı and İ
  match only themselves. A name can't have a colon, a control character or the word "vs" in it.
- Direction marks are invisible characters, but names are printed without them, in messages too.
  Direction overrides, embeddings and isolates are control characters.
- An invisible character is ignored in a name and at either end of a line. One that's in a count or
  inside a heading's brackets gets its line refused.
- A team has to be in the standings, once, before a game names it.
- A pair that's listed twice plays twice, even with the names swapped. Results keep the file's order.
- A tab or a no-break space counts as the space after a comment's `#`, but an invisible character
  can't come between the two. A line that can't be read stops the command with its number.
- The file is UTF-8, and its lines end with LF or CR LF. A line with another line ending inside it,
  such as a lone CR or a vertical tab, is refused, since it could hide a team or invent one.
