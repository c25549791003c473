# Notes

## Open questions
- **What are "the fewest wins needed"?** Taken as the fewest of its remaining games that the club
  can win and still finish first, if the other results go its way. It isn't the number that makes
  first place certain.
- **What does it mean that the last game "could still matter"?** Taken as "the club can still finish
  first". Games have no dates, so the command doesn't say whether the race will last until that day.
- **What decides the order?** Taken as total wins alone, with no tiebreakers or win percentages.
- **Are there games against teams outside the race,** as with divisions? Taken as no: both sides of
  every game are in the standings, and every team there is a rival.
- **Can a team's name begin with `#`?** Taken as no. In the standings, a line such as `#1 Fans: 5`
  could be a team or a comment, so it's refused. Allowing it would make `#Otters: 12` a team too.
- **Must a file have a `[games]` heading?** Taken as no: without one, the season is over. So if it's
  forgotten, and every game is written like `Otters v Herons: 2`, with no "vs", the games are read
  as teams. Requiring the heading would catch that, and would refuse a plain final table.
- **How short is a "short" proof?** Taken as one that needs every rival that it names: without any
  one of them, the average proves nothing. A smaller group can still exist, but searching for the
  smallest could take very long in a large league.

## Rules that must always hold
1. Every scenario gives each remaining game exactly one winner.
2. Our club is declared out only with a group of rivals whose exact average proves it.
3. Finishing level at the top is always distinguished from finishing alone.
4. We're never told that a finish is out of reach when some set of results would give it to us.
5. A scenario really does put us where it says, and its final table adds up.
6. The fewest wins needed is exact: that many can be enough, and fewer never are.

## Other rules
- A team's wins, and the whole league's remaining games, can each be up to 4,294,967,295.
- The scenario for a tie is shown only if a tie is the club's best finish, or takes fewer wins than
  finishing alone.
- Names match whatever their case, spacing and invisible characters, except that the Turkish ı and İ
  match only themselves. A name can't have a colon, a control character or the word "vs" in it.
- A team has to be in the standings, once, before a game names it.
- A pair that's listed twice plays twice, even with the names swapped. Results keep the file's order.
- Blank lines, and lines that begin with `#`, are skipped. In the standings, a comment that has a
  colon needs a space after its `#`. A line that can't be read stops the command with its number.
- The file is UTF-8, and its lines end with LF or CR LF. A line with another line ending inside it,
  such as a lone CR or a vertical tab, is refused, since it could hide a team or invent one.
