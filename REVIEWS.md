# Reviews

## 2027-01-08, of f42823b: no bug found

### What was tried
- 20,000 random leagues of 1 to 7 teams, against a separate program that tries every set of results.
  It checked the ordinary report, a trip to each opponent and both brief lines: the fewest and the
  certain wins, the scenarios and tables, and each proof's sum and its need for every rival.
- 8,000 close races of 8 to 60 teams, and 15,000 leagues with wins and games at the 32-bit limits.
  All got an answer. Reordering a close race's games, swapping home and away, and giving every team
  7 more wins never changed its fewest wins.
- Large files: 1,000 teams that all play each other, 200,000 teams, 500,000 lines for one pair,
  chains of 20,000 rivals and a 5 MB name. The slowest took about 10 s.
- Odd text: accents, Greek, Turkish, emoji, invisible characters, stray line endings, times and
  scores in place of counts, repeated headings, and names such as `-`, `-3` and `help`.
- Options in different orders, links, pipes, a full disk, closed streams, a file given twice, a
  report piped back in, and examples/river.txt cut short at every byte.

### For the owner to decide
Each of these follows README.md or NOTES.md, but could mislead a fan, and none gives a warning. In
the files below, `/` stands for a new line, and the club is the Otters.

1. **A game in the standings becomes a team, unless it's written with "vs".** With
   `[standings] / Otters: 12 / Herons: 14 / Otters v Herons: 3 / [games]`, they're "out of the
   race", though 3 wins would put them first alone. Any other label, such as `Week: 12`, becomes a
   rival too. Should a name that joins two listed teams be refused?
2. **A file that's cut short after `[games]` still gets a verdict.** On the first 10 lines of
   examples/river.txt they're "out of the race, with 14 wins at best", and on the whole file they
   can finish first alone. Should the report say how many teams and games it read?
3. **A game that's listed from both sides counts twice.** With `Otters: 12`, `Herons: 14` and one
   game, entered as `Otters vs Herons / Herons vs Otters`, they "can still finish level", though
   they're out. That's right for a home and an away game, but wrong if each team's fixtures were
   pasted in.
4. **The brief line doesn't say that its fewest wins need other results to go the club's way.** With
   `Otters: 12 / Herons: 10 / Red Kites: 4` and `Otters vs Herons / Otters vs Red Kites: 3 /
   Herons vs Red Kites: 3`, it says "can still finish first. Fewest wins needed: 0 of 4." In a chat,
   that can read as safe, but it takes 3 wins to be certain. The wording is the ticket's.
5. **A team whose name begins with `#` and a space is skipped as a comment.** With
   `[standings] / Otters: 12 / # 1 Fans: 14 / [games]`, they're "sure to finish first". This needs
   the team to have no games left, and `#1 Fans: 14` is refused.
