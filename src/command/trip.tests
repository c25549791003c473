// The report that --trip prints, and the trips that are refused.
import server/scenarios
import ../main { expect_refusal, expect_report, expect_wrong_command_line, missing_heading, river }

test "a trip is shown results in which it decides everything" with scenarios {
  file = "[standings]\nOtters: 10\nHerons: 12\nRed Kites: 9\n[games]\n"
    + "Otters vs Herons\nOtters vs Red Kites\nRed Kites vs Herons\nHerons vs Otters\nOtters vs Herons: 0\n"
  expect_report("Otters --trip Herons", file, """
    Otters: the game against Herons can still matter.

    Wins in the club's other games with which it can matter:
      Fewest  1 of 2
      Most    2 of 2

    One way for it to matter:
      Games                Won by
      Otters vs Herons     Otters (1)
      Otters vs Red Kites  Otters (1)
      Red Kites vs Herons  Red Kites (1)

    If the club wins, it finishes first alone:
      Place  Team       Wins
      1      Otters       13
      2      Herons       12
      3      Red Kites    10

    If the club loses, it finishes below the top:
      Place  Team       Wins
      1      Herons       13
      2      Otters       12
      3      Red Kites    10
    """)
}

test "a trip can be the difference between first alone and level" with scenarios {
  file = "[standings]\nOtters: 9\nHerons: 7\nRed Kites: 9\n[games]\nHerons vs Otters\n"
  expect_report("Otters --trip Herons", file, """
    Otters: the game against Herons can still matter.

    Wins in the club's other games with which it can matter:
      Fewest  0 of 0
      Most    0 of 0

    One way for it to matter:
      No other games are left.

    If the club wins, it finishes first alone:
      Place  Team       Wins
      1      Otters       10
      2      Red Kites     9
      3      Herons        7

    If the club loses, it finishes level at the top:
      Place  Team       Wins
      1=     Otters        9
      1=     Red Kites     9
      3      Herons        8
    """)
}

test "the last game of all can matter, and the opponent is named as the club is" with scenarios {
  file = "[standings]\nOtters: 11\nHerons: 12\nRed Kites: 10\nVoles: 3\n[games]\n"
    + "Red Kites vs Otters\n"
  expect_report("--trip 'red  kites' otters -", file, """
    Otters: the game against Red Kites can still matter.

    Wins in the club's other games with which it can matter:
      Fewest  0 of 0
      Most    0 of 0

    One way for it to matter:
      No other games are left.

    If the club wins, it finishes level at the top:
      Place  Team       Wins
      1=     Otters       12
      1=     Herons       12
      3      Red Kites    10
      4      Voles         3

    If the club loses, it finishes below the top:
      Place  Team       Wins
      1      Herons       12
      2=     Otters       11
      2=     Red Kites    11
      4      Voles         3
    """)
}

test "a trip can be one of billions of games" with scenarios {
  file = "[standings]\nOtters: 0\nHerons: 0\n[games]\nOtters vs Herons: 4294967295\n"
  expect_report("Otters --trip Herons", file, """
    Otters: the game against Herons can still matter.

    Wins in the club's other games with which it can matter:
      Fewest  2147483647 of 4294967294
      Most    2147483647 of 4294967294

    One way for it to matter:
      Games             Won by
      Otters vs Herons  Otters (2147483647), Herons (2147483647)

    If the club wins, it finishes first alone:
      Place  Team          Wins
      1      Otters  2147483648
      2      Herons  2147483647

    If the club loses, it finishes below the top:
      Place  Team          Wins
      1      Herons  2147483648
      2      Otters  2147483647
    """)
}

test "a trip can't matter to a club that's out" with scenarios {
  expect_report("Voles --trip Otters", river, """
    Voles: the game against Otters can't matter.

    Why the club is out:
      Wins so far for Herons     15
      Wins so far for Red Kites  15
      Games left among them       2
      Their total, at least      32

      These 2 rivals must average at least 32 / 2 = 16.
      So one of them reaches 16 wins, which beats the club's best total of 15.
    """)
}

test "a trip can't matter to a club that's sure to finish first alone" with scenarios {
  file = "[standings]\nOtters: 14\nHerons: 11\nRed Kites: 9\n[games]\n"
    + "Otters vs Herons\nHerons vs Red Kites\nRed Kites vs Otters: 2\n"
  printed = """
    Otters: the game against Red Kites can't matter.

    Why the club is sure to finish first alone:
      The club already has 14 wins, and no rival's best total is more than 13.
    """
  expect_report("Otters league.txt --trip 'Red Kites'", file, printed, saved_as: "league.txt")
}

test "a trip needs a game between two of the teams, even if the club is out" with scenarios {
  file = "[standings]\nOtters: 2\nHerons: 9\nRed Kites: 4\n[games]\n"
    + "Otters vs Herons: 0\nOtters vs Red Kites\n"
  (arguments, message) = each(
    ("Otters --trip Herons", "no game is left between Otters and Herons"),
    ("herons --trip 'RED KITES'", "no game is left between Herons and Red Kites"),
    ("otters --trip OTTERS", "no game is left between Otters and Otters"),
    ("Otters --trip Moles", `"Moles" isn't one of the teams: Otters, Herons, Red Kites`),
    ("Otters --trip ''", `"" isn't one of the teams: Otters, Herons, Red Kites`),
    ("Voles --trip Moles", `"Voles" isn't one of the teams: Otters, Herons, Red Kites`),
  )
  expect_refusal(arguments, file, message)
  expect_refusal(arguments, "[standings]\nA: 1", missing_heading)
}

test "--trip with no name is a wrong command line" with scenarios {
  expect_wrong_command_line("Otters river --trip", hint: "--trip")
}
