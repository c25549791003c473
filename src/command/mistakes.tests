// The message for each mistake in a file or a club's name, and which of several is reported.
import server/scenarios
import ../input
import ../main { expect_refusal, missing_heading, two_teams }

test "a mistake is named, and no verdict is given" with scenarios {
  (arguments, file, message) = each(
    (
      "Moles river",
      "",
      `"Moles" isn't one of the teams: Herons, Red Kites, Otters, Badgers, Voles`,
    ),
    ("A", "", "there are no teams in the standings"),
    ("A", "[standings]\nA: 1\n[games]\nA vs B", `line 4: "B" isn't in the standings above`),
  )
  expect_refusal(arguments, file, message)
}

test "a file that's missing is named, and exits with 2" with scenarios {
  (club, name) = each(("A", "missing"), ("Otters", "missing.txt"))
  expect_refusal("{club} {name}", "", "\"{name}\": no such file or folder", exit_code: 2)
}

test "a file that isn't a league is refused at its first line" with scenarios {
  expect_refusal("A", [0xff, 0xfe], "line 1: the line isn't UTF-8")
  expect_refusal("A", "Team,Wins", "line 1: expected the heading [standings] or [games]")
}

const needs_space = "a team or a game can't begin with #, and a comment here needs a space after it"

test "each kind of bad line has its own message" with scenarios {
  (line, message) = each(
    ("C", `expected a team and its wins, as in "Otters: 12"`),
    ("C\u{7}: 1", "the line has a control character in it"),
    ("C: D: 1", `"D: 1" isn't a whole number from 0 to 4,294,967,295`),
    ("a: 1", `"a" is already in the standings`),
    ("#1 Fans: 5", needs_space),
    ("[games]\n#A vs B", needs_space),
    ("A vs B", "games go under the heading [games]"),
    ("[games]\nA", `expected a game, as in "Otters vs Herons" or "Otters vs Herons: 3"`),
    ("[games]\nvs A", `expected a game, as in "Otters vs Herons" or "Otters vs Herons: 3"`),
    ("[games]\nA vs A", `"A" can't play against itself`),
    ("[games]\nA vs B\nB vs A: 4294967295", "there are more than 4,294,967,295 games left"),
  )
  file = "# Skipped lines count too.\n\n[standings]\nA: 1\nB: 2\n{line}"
  expect_refusal("A", file, "line {file.lines().size}: {message}")
}

test "a game or a team with a number in front isn't skipped as a comment" with scenarios {
  (arguments, file, number) = each(
    ("Otters", two_teams + "#41 Otters vs Herons\n#42 Herons vs Otters\n", 5),
    ("Otters", two_teams + "#2 Otters vs #1 Herons: 2\n", 5),
    ("Otters --brief", "[standings]\n#1 Herons 14\nOtters: 12\n[games]\n", 2),
    ("Otters", "[standings]\n#East\nOtters: 12\n[games]\n", 2),
  )
  expect_refusal(arguments, file, "line {number}: {needs_space}")
}

test "a bad line is reported first, then no teams, the heading, and the club" with scenarios {
  (file, message) = each(
    (
      "[standings]\nOtters: 12\nHerons: plenty\n",
      `line 3: "plenty" isn't a whole number from 0 to 4,294,967,295`,
    ),
    ("[standings]\nOtters vs Herons\n", "line 2: games go under the heading [games]"),
    ("[standings]\n", "there are no teams in the standings"),
    ("[standings]\nOtters: 12\nHerons: 14\n", missing_heading),
    ("[standings]\nHerons: 14\n[games]\n", `"Voles" isn't one of the teams: Herons`),
  )
  expect_refusal("Voles", file, message)
}

test "each mistake that the README says a file can't show is read as it says" {
  (file, teams_and_games) = each(
    ("[standings]\nOtters: 12\nOtters v Herons: 3\n[games]", (2, 0)),
    ("[standings]\nOtters: 12\nWeek: 12\n[games]", (2, 0)),
    (two_teams, (2, 0)),
    (two_teams + "Otters vs Herons\nHerons vs Otters", (2, 2)),
    (two_teams + "# 41 Otters vs Herons", (2, 0)),
    ("[standings]\nOtters: 12\n# 1 Fans: 14\n[games]", (1, 0)),
    (two_teams + "Otters vs Herons: 1930", (2, 1930)),
  )
  league = input.parse(file)
  expect (league.teams.size, league.games_left(0)) == teams_and_games
}
