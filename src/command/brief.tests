// The line that --brief prints.
import server/scenarios { run_command }
import ../main { expect_report, expect_wrong_command_line, with_tool }

const four_meetings = "[standings]\nOtters: 10\nHerons: 11\nRed Kites: 4\nVoles: 3\n[games]\n"
  + "Otters vs Herons: 4\nRed Kites vs Voles\n"

test "--brief gives a club that's in the race its fewest wins, wherever it's put" with scenarios {
  arguments = each("Otters --brief", "--brief Otters", "Otters --brief -", "Otters - --brief")
  expect_report(
    arguments,
    four_meetings,
    "Otters: can still finish first. Fewest wins needed, if the other results go the club's way: 3 of 4.",
  )
}

test "--brief says that its fewest wins need the other results to go the club's way"
    with scenarios {
  (file, gist) = each(
    (
      "[standings]\nOtters: 12\nHerons: 10\nRed Kites: 4\n[games]\n"
        + "Otters vs Herons\nOtters vs Red Kites: 3\nHerons vs Red Kites: 3\n",
      "can still finish first. Fewest wins needed, if the other results go the club's way: 0 of 4",
    ),
    (
      "[standings]\nOtters: 13\nHerons: 12\n[games]\nOtters vs Herons\n",
      "sure to finish at least level, and can still finish first alone. "
        + "Fewest wins needed to finish alone, if the other results go the club's way: 1 of 1",
    ),
    (
      "#Week: 9\n[standings]\n# 1 Fans: 14\nOtters: 12\nHerons: 13\n[games]\n## Round 10\n"
        + "Otters vs Herons\n###\n# 41 Otters vs Herons\n[games]\nHerons vs Otters\n",
      "can still finish first. Fewest wins needed, if the other results go the club's way: 2 of 2",
    ),
  )
  expect_report("Otters --brief", file, "Otters: {gist}.")
}

test "--brief says which finish it means wherever a tie makes a difference" with scenarios {
  (file, gist) = each(
    (
      "[standings]\nOtters: 10\nHerons: 10\n[games]\nOtters vs Herons: 4\n",
      "can still finish first alone. Fewest wins needed, if the other results go the club's way: "
        + "3 of 4, or 2 of 4 to finish level",
    ),
    (
      "[standings]\nOtters: 9\nHerons: 8\nRed Kites: 8\n[games]\nHerons vs Red Kites\n",
      "sure to finish level at the top, but not first alone",
    ),
  )
  expect_report("Otters --brief", file, "Otters: {gist}.")
}

test "--brief says that a club has first place wrapped up" with scenarios {
  file = "[standings]\nOtters: 9\nHerons: 11\nRed Kites: 14\n[games]\n"
    + "Red Kites vs Herons\nHerons vs Otters\nOtters vs Red Kites: 2\n"
  expect_report("--brief 'red  kites' -", file, "Red Kites: sure to finish first.")
}

test "--brief gives a club that's out its best total and the rivals that prove it" with scenarios {
  (arguments, file, gist) = each(
    ("Voles --brief river", "", "15 wins at best. Herons and Red Kites must average at least 16"),
    (
      "Voles --brief",
      "[standings]\nHerons: 15\nVoles: 13\nRed Kites: 14\nBadgers: 14\nOtters: 6\n[games]\nHerons vs Red Kites\nRed Kites vs Badgers\nBadgers vs Herons\nVoles vs Otters: 2\n",
      "15 wins at best. Herons, Red Kites and Badgers must average at least 15 1/3",
    ),
    (
      "Voles --brief",
      "[standings]\nHerons: 9\nVoles: 0\n[games]\nVoles vs Herons\n",
      "1 win at best. Herons must finish with at least 9",
    ),
  )
  expect_report(arguments, file, "Voles: out of the race, with {gist}.")
}

test "--brief quotes the rivals whose names would run together" with scenarios {
  (file, gist) = each(
    (
      "[standings]\nOtters: 10\nBrighton and Hove: 10\nDagenham and Redbridge: 10\n[games]\n"
        + "Brighton and Hove vs Dagenham and Redbridge\n",
      `10 wins at best. "Brighton and Hove" and "Dagenham and Redbridge" must average at least 10 1/2`,
    ),
    (
      "[standings]\nOtters: 11\nBrighton And Hove: 10\nKites, Red: 10\nHighland: 10\n[games]\n"
        + "Brighton And Hove vs Kites, Red: 2\nKites, Red vs Highland\nHighland vs Brighton And Hove\n",
      `11 wins at best. "Brighton And Hove", "Kites, Red" and Highland must average at least 11 1/3`,
    ),
    (
      "[standings]\nOtters: 10\nRock-and-Roll: 10\nAndover: 10\n[games]\nAndover vs Rock-and-Roll\n",
      `10 wins at best. "Rock-and-Roll" and Andover must average at least 10 1/2`,
    ),
  )
  expect_report("Otters --brief", file, "Otters: out of the race, with {gist}.")
}

test "--brief with --trip prints the first line of the trip's report" with scenarios {
  (arguments, line) = each(
    ("Otters --brief --trip herons", "Otters: the game against Herons can still matter."),
    ("Voles --trip 'red kites' --brief", "Voles: the game against Red Kites can't matter."),
  )
  expect_report(arguments, four_meetings, line)
}

test "a mistake is refused in the same way with --brief" with scenarios {
  (arguments, file, exit_code) = each(
    ("Otters --trip Voles", four_meetings, 1),
    ("Otters --trip Moles", four_meetings, 1),
    ("Moles", four_meetings, 1),
    ("Otters", "", 1),
    ("Otters", "[standings]\nOtters: 1\n", 1),
    ("Otters", "[standings]\nOtters: plenty\n[games]\n", 1),
    ("Otters missing", "", 2),
    ("Otters river extra", "", 2),
    ("", "", 2),
  )
  with_tool(() => {
    ran = run_command(arguments, input: file)
    expect ran.exit_code == exit_code and ran.stdout == ""
    expect run_command("{arguments} --brief", input: file) == ran
    expect run_command("--brief {arguments}", input: file) == ran
  })
}

test "--brief isn't taken for the opponent's name" with scenarios {
  expect_wrong_command_line("Otters river --trip --brief", hint: "--trip needs a value")
}
