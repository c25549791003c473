// The ordinary report, as the command prints it.
import server/scenarios { run_command }
import ../audit
import ../input
import ../main { expect_report, river, with_tool }
import ../model

test "each verdict is an answer, and exits with 0" with scenarios {
  (team, headline) = each(
    ("otters", "Otters: can still finish first alone."),
    ("Badgers", "Badgers: can still finish level at the top, but not first alone."),
    ("VOLES", "Voles: out of the race, and can't even finish level at the top."),
  )
  with_tool(() => {
    ran = run_command("{team} river")
    expect ran.exit_code == 0 and ran.stderr == "" and ran.stdout.lines()[0] == headline
  })
}

test "each club in the example gets a whole report" with scenarios {
  league = input.parse(river)
  club = each(0..5)
  with_tool(() => {
    printed = run_command("'{league.teams[club].name}' river").stdout
    expect audit.read_back(league, club, printed) == model.fewest_wins(league, club)
  })
}

test "a club that needs no wins to hope is told how many it needs to be certain" with scenarios {
  file = "[standings]\nOtters: 12\nHerons: 10\nRed Kites: 4\n[games]\n"
    + "Otters vs Herons\nOtters vs Red Kites: 3\nHerons vs Red Kites: 3\n"
  expect_report("Otters", file, """
    Otters: can still finish first alone.
    With 12 wins and 4 games left, the club's best total is 16.

    Fewest wins needed, if the other results go the club's way:
      To finish first alone     0 of 4
      To finish at least level  0 of 4

    Wins that make it certain, whatever the other results:
      To finish first alone     3 of 4
      To finish at least level  2 of 4

    One way to finish first alone, with 0 more wins:
      Games                Won by
      Otters vs Herons     Herons (1)
      Otters vs Red Kites  Red Kites (3)
      Herons vs Red Kites  Red Kites (3)

      Place  Team       Wins
      1      Otters       12
      2      Herons       11
      3      Red Kites    10
    """)
}

test "a club that can be caught but not passed is sure to finish at least level" with scenarios {
  file = "[standings]\nOtters: 12\nHerons: 10\nRed Kites: 4\n[games]\n"
    + "Herons vs Otters\nHerons vs Red Kites\n"
  expect_report("Otters", file, """
    Otters: sure to finish at least level, and can still finish first alone.
    With 12 wins and 1 game left, the club's best total is 13.

    Fewest wins needed, if the other results go the club's way:
      To finish first alone     0 of 1
      To finish at least level  0 of 1

    Wins that make it certain, whatever the other results:
      To finish first alone     1 of 1
      To finish at least level  0 of 1

    One way to finish first alone, with 0 more wins:
      Games                Won by
      Herons vs Otters     Herons (1)
      Herons vs Red Kites  Red Kites (1)

      Place  Team       Wins
      1      Otters       12
      2      Herons       11
      3      Red Kites     5
    """)
}

test "a club is shown both scenarios when a tie takes fewer wins" with scenarios {
  file = "[standings]\nOtters: 10\nHerons: 10\n[games]\nOtters vs Herons: 4\n"
  expect_report("Otters", file, """
    Otters: can still finish first alone.
    With 10 wins and 4 games left, the club's best total is 14.

    Fewest wins needed, if the other results go the club's way:
      To finish first alone     3 of 4
      To finish at least level  2 of 4

    Wins that make it certain, whatever the other results:
      To finish first alone     3 of 4
      To finish at least level  2 of 4

    One way to finish first alone, with 3 more wins:
      Games             Won by
      Otters vs Herons  Otters (3), Herons (1)

      Place  Team    Wins
      1      Otters    13
      2      Herons    11

    One way to finish level at the top, with 2 more wins:
      Games             Won by
      Otters vs Herons  Otters (2), Herons (2)

      Place  Team    Wins
      1=     Otters    12
      1=     Herons    12
    """)
}

test "a club that can only tie is shown the group of rivals that stops it" with scenarios {
  file = "[standings]\nOtters: 10\nHerons: 10\nRed Kites: 10\nVoles: 3\n[games]\n"
    + "Otters vs Voles\nHerons vs Red Kites: 2\n"
  expect_report("Otters", file, """
    Otters: can still finish level at the top, but not first alone.
    With 10 wins and 1 game left, the club's best total is 11.

    Fewest wins needed, if the other results go the club's way:
      To finish first alone     no number is enough
      To finish at least level  1 of 1

    Wins that make it certain, whatever the other results:
      To finish first alone     no number is enough
      To finish at least level  no number is enough

    One way to finish level at the top, with 1 more win:
      Games                Won by
      Otters vs Voles      Otters (1)
      Herons vs Red Kites  Herons (1), Red Kites (1)

      Place  Team       Wins
      1=     Otters       11
      1=     Herons       11
      1=     Red Kites    11
      4      Voles         3

    Why the club can't finish first alone:
      Wins so far for Herons     10
      Wins so far for Red Kites  10
      Games left among them       2
      Their total, at least      22

      These 2 rivals must average at least 22 / 2 = 11.
      So one of them reaches 11 wins, which matches the club's best total of 11.
    """)
}

test "a club that's out is shown three rivals and their exact average" with scenarios {
  file = "[standings]\nHerons: 15\nVoles: 13\nRed Kites: 14\nBadgers: 14\nOtters: 6\n[games]\n"
    + "Herons vs Red Kites\nRed Kites vs Badgers\nBadgers vs Herons\nVoles vs Otters: 2\n"
  expect_report("Voles", file, """
    Voles: out of the race, and can't even finish level at the top.
    With 13 wins and 2 games left, the club's best total is 15.

    Fewest wins needed, if the other results go the club's way:
      To finish first alone     no number is enough
      To finish at least level  no number is enough

    Why the club is out:
      Wins so far for Herons     15
      Wins so far for Red Kites  14
      Wins so far for Badgers    14
      Games left among them       3
      Their total, at least      46

      These 3 rivals must average at least 46 / 3 = 15 1/3.
      So one of them reaches 16 wins, which beats the club's best total of 15.
    """)
}
