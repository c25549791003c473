# Reviews

## 2027-01-08, of f42823b: no bug found

### What was tried
- 20,000 random leagues of 1 to 7 teams, against a separate program that tries every set of results.
  It checked the ordinary report, a trip to each opponent and both brief lines: the fewest and the
  certain wins, the scenarios and tables, and each proof's sum and its need for every rival.
- 8,000 close races of 8 to 60 teams, and 15,000 leagues with wins and games at the 32-bit limits.
  All got an answer. Reordering a close race's games, swapping home and away, and giving every team
  7 more wins never changed its fewest wins.
- Large files: 1,000 teams that all play each other, 200,000 teams, 500,000 lines for one pair,
  chains of 20,000 rivals and a 5 MB name. The slowest took about 10 s.
- Odd text: accents, Greek, Turkish, emoji, invisible characters, stray line endings, times and
  scores in place of counts, repeated headings, and names such as `-`, `-3` and `help`.
- Options in different orders, links, pipes, a full disk, closed streams, a file given twice, a
  report piped back in, and examples/river.txt cut short at every byte.

### For the owner to decide
Each of these follows README.md or NOTES.md, but could mislead a fan, and none gives a warning. In
the files below, `/` stands for a new line, and the club is the Otters.

1. **A game in the standings becomes a team, unless it's written with "vs".** With
   `[standings] / Otters: 12 / Herons: 14 / Otters v Herons: 3 / [games]`, they're "out of the
   race", though 3 wins would put them first alone. Any other label, such as `Week: 12`, becomes a
   rival too. Should a name that joins two listed teams be refused?
2. **A file that's cut short after `[games]` still gets a verdict.** On the first 10 lines of
   examples/river.txt they're "out of the race, with 14 wins at best", and on the whole file they
   can finish first alone. Should the report say how many teams and games it read?
3. **A game that's listed from both sides counts twice.** With `Otters: 12`, `Herons: 14` and one
   game, entered as `Otters vs Herons / Herons vs Otters`, they "can still finish level", though
   they're out. That's right for a home and an away game, but wrong if each team's fixtures were
   pasted in.
4. **The brief line doesn't say that its fewest wins need other results to go the club's way.** With
   `Otters: 12 / Herons: 10 / Red Kites: 4` and `Otters vs Herons / Otters vs Red Kites: 3 /
   Herons vs Red Kites: 3`, it says "can still finish first. Fewest wins needed: 0 of 4." In a chat,
   that can read as safe, but it takes 3 wins to be certain. The wording is the ticket's.
5. **A team whose name begins with `#` and a space is skipped as a comment.** With
   `[standings] / Otters: 12 / # 1 Fans: 14 / [games]`, they're "sure to finish first". This needs
   the team to have no games left, and `#1 Fans: 14` is refused.

## 2027-01-08, of 349ef13: no bug found
This one looked where the review above didn't.

### What was tried
- 6,000 simulated seasons of 8 to 24 teams, some in divisions, which are too large to try every set
  of results. A separate solver checked 18,000 reports and 29,000 trips: the fewest and the certain
  wins, the scenarios and tables, and each group's average and its need for every rival. Each trip
  that could matter did so with every number of wins from its fewest to its most.
- Schedules that are hard for a flow: ladders, bands, grids, random pairings of 50,000 teams, and a
  shuffled chain of 10,000 with no slack. The slowest took about 5 s.
- A league typed at a terminal, a pipe, a named pipe and a pager that each stall for a minute or
  two, non-blocking streams, suspending and resuming, and interrupting it halfway through its input.
- Odd file names, `--`, `--trip=NAME`, repeated options, and a name with its quotes forgotten.
- Numbered fixtures, comments at the end of a line, two leagues in one file, names with "and" or a
  comma, Hebrew, direction marks, full-width punctuation, UTF-16, Latin-1 and NUL bytes.

### For the owner to decide
These go on from the five above, and are written in the same way. Below, START stands for
`[standings] / Otters: 12 / Herons: 13 / [games]`. The first three give no warning.

6. **A game with a number or a ranking in front is skipped as a comment.** With
   `START / #41 Otters vs Herons / #42 Herons vs Otters`, or `START / #2 Otters vs #1 Herons: 2`,
   they're "out of the race, with 12 wins at best", though 2 wins would put them first alone. That
   follows NOTES.md, but the standings refuse `#1 Fans: 5` for the same danger. Should a game need a
   space after its `#` to be a comment? Gap 5 is also wider than it says: `# 1 Fans` can have games
   left, as long as it's named first in each, as in `# 1 Fans vs Otters`.
7. **Two leagues in one file become one.** With
   `START / Otters vs Herons: 2 / [standings] / Moles: 15 / [games]`, they're out because of the
   Moles, though they can win their own league. Should a second `[standings]` be refused?
8. **A kickoff time without a colon is read as a count.** With `START / Otters vs Herons: 1930`,
   they "can still finish first. Fewest wins needed: 966 of 1930", though a tie is their best. The
   numbers give it away, except in a trip's brief line, which has none.
9. **An invisible direction mark stops a name from matching.** NOTES.md says that names match
   whatever their invisible characters. But with U+200E or U+200F after `Otters`, as can come with
   text that's copied from a chat, the file is refused: "the line has a control character in it". On
   the command line, the name "isn't one of the teams". No wrong verdict comes of it, and the code
   does it on purpose. Should those marks be ignored, or should NOTES.md name the exception?
10. **The brief line blurs names that have "and" or a comma.** With `Otters: 10`,
    `Brighton and Hove: 10`, `Dagenham and Redbridge: 10` and one game between the last two, it says
    "Brighton and Hove and Dagenham and Redbridge must average at least 10 1/2". That's the ticket's
    wording, and the full report is clear.
