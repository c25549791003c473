# Still in the Race

`race` is a command that tells a fan club whether its team can still finish first, in a league
without draws. You give it the standings and the games that are left. It shows a full set of results
that would put the club first with the fewest wins, or a few lines of arithmetic that prove it can't
be done. It also says how many wins make first place certain, and whether the game that the fans
would travel to can still matter.

## Running it
Build it once, from the top of this project:

    stet release -o out/race

Then run `out/race TEAM [FILE]`. With no file, or `-`, it reads standard input. Put a name that has
spaces in quotes.

The file lists each team's wins so far, and then every game that's left, with a count if there's
more than one. Before you write your own, read [The league's file](#the-leagues-file), since a few
mistakes in it can give a wrong verdict without warning. This is examples/river.txt:

    # The River League, with a week to go
    [standings]
    Herons: 15
    Red Kites: 15
    Otters: 14
    Badgers: 14
    Voles: 13

    [games]
    Herons vs Red Kites: 2
    Otters vs Herons
    Red Kites vs Otters
    Otters vs Badgers
    Voles vs Otters
    Badgers vs Voles

The Voles can reach 15 wins, and nobody has more than that. But they're already out:

    $ out/race Voles examples/river.txt
    Voles: out of the race, and can't even finish level at the top.
    With 13 wins and 2 games left, the club's best total is 15.

    Fewest wins needed, if the other results go the club's way:
      To finish first alone     no number is enough
      To finish at least level  no number is enough

    Why the club is out:
      Wins so far for Herons     15
      Wins so far for Red Kites  15
      Games left among them       2
      Their total, at least      32

      These 2 rivals must average at least 32 / 2 = 16.
      So one of them reaches 16 wins, which beats the club's best total of 15.

There are two other verdicts:

- `out/race Badgers examples/river.txt` says **level at the top, but not first alone**. It shows a
  scenario for the tie, and a proof that they can't do better.
- `out/race Otters examples/river.txt` says **first alone**. It shows a scenario with 3 more wins,
  and another in which 2 are enough for a tie.

### What's certain
The fewest wins are what the club needs if the other results go its way. They're no guarantee. So
unless the club is out, a second block gives the smallest number of wins that guarantees each
finish, whichever of its games the club wins, or says that no number is enough. For the Otters:

    Wins that make it certain, whatever the other results:
      To finish first alone     4 of 4
      To finish at least level  4 of 4

Once the club can't finish below the top, the first line says one of these instead:

- `sure to finish first alone.`
- `sure to finish at least level, and can still finish first alone.`
- `sure to finish level at the top, but not first alone.`

### The trip
`out/race TEAM [FILE] --trip OPPONENT` prints another report, about one game between those two, home
or away. It's taken from the last line that has any left for the pair, and their other meetings
count as other games. The game **can matter** if, for some results of all the other games, winning
it and losing it give the club different finishes: first alone, level at the top or below the top.

    $ out/race Otters examples/river.txt --trip Herons
    Otters: the game against Herons can still matter.

    Wins in the club's other games with which it can matter:
      Fewest  1 of 3
      Most    3 of 3

    One way for it to matter:
      Games                Won by
      Herons vs Red Kites  Herons (1), Red Kites (1)
      Red Kites vs Otters  Otters (1)
      Otters vs Badgers    Otters (1)
      Voles vs Otters      Voles (1)
      Badgers vs Voles     Badgers (1)

    If the club wins, it finishes first alone:
      Place  Team       Wins
      1      Otters       17
      2=     Herons       16
      2=     Red Kites    16
      4      Badgers      15
      5      Voles        14

    If the club loses, it finishes below the top:
      Place  Team       Wins
      1      Herons       17
      2=     Red Kites    16
      2=     Otters       16
      4      Badgers      15
      5      Voles        14

So these fans can cancel if the Otters lose all three of their other games. Where the game can be
the difference between first alone and below the top, the results that are shown make it so.

A game can't matter if the club is out, which gets the same proof as in its ordinary report, or if
it's sure to finish first alone, which is shown by its wins and the highest best total of any rival.

### One line for the group chat
`--brief`, anywhere on the command line, prints one line in place of the report. Every number in it
is one that the report gives, and a club that's out gets the rivals from the report's proof:

    $ out/race Voles examples/river.txt --brief
    Voles: out of the race, with 15 wins at best. Herons and Red Kites must average at least 16.

For a single rival, that's its wins so far, as in `Herons must finish with at least 9.` In a list of
two or more, a name that has a comma or the whole word "and", in any case, is put in double quotes,
as in `"Brighton and Hove", "Kites, Red" and Highland`.

A club that isn't out gets one of these, where `3 of 4` means 3 wins in the 4 games it has left:

- `sure to finish first.`
- `can still finish first. Fewest wins needed, if the other results go the club's way: 3 of 4.`

In both, "first" means first alone, and a tie would take no fewer wins. Wherever a tie does make a
difference, the line says which finish it means:

- `can still finish first alone. Fewest wins needed, if the other results go the club's way:
  3 of 4, or 2 of 4 to finish level.`
- `can still finish level at the top, but not first alone. Fewest wins needed, if the other results
  go the club's way: 2 of 2.`
- `sure to finish at least level, and can still finish first alone. Fewest wins needed to finish
  alone, if the other results go the club's way: 1 of 1.`
- `sure to finish level at the top, but not first alone.`

With `--trip` as well, it prints just the first line of the trip's report.

### Exit codes
Any verdict exits with 0, and so does either answer about a trip. A mistake in the league or in a
team's name, or a trip with no game left, exits with 1, a wrong command line or an unreadable file
with 2, and output that couldn't be written with 3. A closed pipe, as after `| head`, ends it
quietly with 141.

## The league's file
Under the heading `[standings]`, each line has a team and its wins, as in `Otters: 14`. Under
`[games]`, each line has two of those teams with `vs` between them. It's one game unless a count
follows, as in `Otters vs Herons: 3`.

The `[games]` heading is needed, and a file without it is refused. If the season is over, leave it
with nothing under it. A file holds one league, so a second `[standings]` heading is refused.
`[games]` can be repeated.

Blank lines and comments are skipped. Above the first heading, any line that begins with `#` is a
comment. Below it, the `#`, or a run of them, has to be followed by a space or end the line. Any
other line that begins with `#` is refused there, such as `#41 Otters vs Herons` or even `#East`.

### Mistakes that the file can't show
Each of these leaves a file that reads as a league, though not the one that you meant. So it can
give a wrong verdict without warning, and you have to check for it yourself.

- A game or a label in the standings, such as `Otters v Herons: 3` or `Week: 12`, becomes a team.
  `race` can't tell it from a real one, such as `Henry V School: 3`. Only a game that's written with
  `vs` is refused there.
- A file that's cut short after `[games]` still gets a verdict, as if the missing games weren't to
  be played.
- One game that's listed from both sides, as `Otters vs Herons` and `Herons vs Otters`, counts
  twice. A pair plays once for each time that it's listed, so don't paste in each team's own
  fixtures.
- `# 41 Otters vs Herons` and `# 1 Fans: 14` are comments, so that game or team isn't counted.
- A kickoff time, as in `Otters vs Herons: 1930`, is read as a count, which makes it 1,930 games.

## How sure the answer is
If your league was read as you meant it, any verdict that you get is proved to be right. That means
that a computer has checked the reasoning for every possible league, where a test only tries some.
So a club is never called out while some set of results would still put it at the top, and a tie is
never passed off as finishing alone. The fewest wins needed, and the wins that make a finish
certain, are worked out exactly.

The search for a scenario, or for the rivals that rule a club out, isn't proved. Instead, what it
finds is checked on every run, and a wrong find would stop the command with no verdict. Reading the
teams and games from your file is mostly just tested, and so is printing the report below its first
line. Nothing checks for the mistakes that the file can't show.

The rest of this section says just where the proofs stop.

**Proved,** for any league that gets a verdict:

- The report's first line names the club and the best finish that any set of results gives it:
  alone, level or out. It calls the club sure of a finish just when every set of results gives it.
- The fewest wins needed is exact: that many can be enough, and fewer never are.
- The wins that make a finish certain do so whatever the other results, and fewer wouldn't.
- For either of those, "no number is enough" is the answer only when it's true.
- A scenario gives the club the finish in its title. One for finishing level is a real tie.
- A finish is ruled out only with a group of rivals whose average is too high, and then no set of
  results gives the club that finish.
- That group's sum has each rival's own wins, the games left among them, and the total of those.
- The wins that one of those rivals must reach are their average, rounded up. That number is said to
  beat the club's best total only if it's higher, and to match it only if it's equal.
- For a club that's still in the race, the whole brief line is true, with the exact fewest wins and
  its games left. It never gives fewest wins without saying that the other results have to go the
  club's way. For a club that's out, the first sentence is true, with its best total.

**Proved,** for any trip that gets an answer:

- The game comes from the pair's last line that has any left, and one is found if there is one.
- The first line names both teams, and says that the game can't matter just when no results of the
  other games would make it matter.
- The two endings differ only in who wins that game.
- The game can't matter with fewer other wins than the fewest that's found, or more than the most.
- If the game can be the difference between first alone and below the top, the results that are
  found make it so.
- A club that's said to be out has a group of rivals that proves it. One that's said to be sure of
  first place already has more wins than any rival can reach.

**Proved,** for any file:

- It gets no verdict without the `[games]` heading, and if it has one, that's never found missing.
- It gets no verdict with two `[standings]` headings.
- If it's read as a league, that has one team or pairing for each line below the first heading that
  isn't blank, a comment or another heading. So none of those is skipped.
- Nothing in it can crash the code that reads it as a league, as long as memory lasts.

**Checked on every run.** The search for scenarios, groups of rivals and a trip's results isn't
proved. Instead, whatever it finds is checked, and the command stops with no verdict if that's
wrong. The proofs about leagues and trips rest on these checks. It's proved that none is skipped,
and that an answer passes only if:

- A scenario gives each remaining game exactly one winner, gives the club the stated number of wins,
  and has no rival ahead of it, or level with it if it's to finish alone.
- A group has only rivals in it, and its exact average is too high for the finish that it rules out.
- Results for a trip give every other game exactly one winner, and give the club different finishes
  after a win and after a loss. Such results are found and checked for both the fewest other wins
  and the most, whichever are shown.

**Only tested,** since this is where the proofs stop:

- That the league that's read is the one in the file, including which lines count as headings, and
  how a line's spaces and invisible characters are tidied before it's judged blank or a comment.
  That the club, the opponent and the kind of report are the ones that you asked for.
- That names match whatever their invisible characters, and that direction marks in a name change
  no answer.
- That the checks always pass, so that there is a verdict, and that a proof needs every rival that
  it names. This is tried on close races of up to 30 teams, some with billions of wins.
- Each report below its first line: which sections it has, and that their numbers, results and
  tables are printed as they were worked out.
- That an average is printed as the right number, such as `15 1/3`, in a report or a brief line.
- That `--brief` prints exactly one line. For a club that's out, that its second sentence is there,
  and names the rivals from the report's proof, in the same order, with quotes where they're needed.
- Printing the report, the messages for mistakes, and the exit codes.

The tests read every line of a report back and add it up again, with none of the program's code. In
thousands of small leagues, they also compare the answer with trying every set of results.
