// These tests run the real main on a simulated machine.
import server/scenarios { CommandResult, run_command, start_command, write_file }
import ./audit
import ./league { League, Series, Team }
import ./model
import ./samples { Few, SmallRace }

const river: [u8] = embed "../examples/river.txt"
const readme: [u8] = embed "../README.md"

fn with_tool(scene: fn()) {
  scenarios.run(main, autostart: false, files: [("river", river.utf8_lossy())], scene)
}

// The file is on standard input, unless it's given a name to be saved under.
fn expect_result(arguments: Str, file: [u8], saved_as: Str?, expected: CommandResult) {
  with_tool(() => {
    if saved_as is some(name) {
      write_file(name, file)
      expect run_command(arguments) == expected
    } else {
      expect run_command(arguments, input: file) == expected
    }
  })
}

fn expect_report(arguments: Str, file: [u8], printed: Str, saved_as: Str? = none) {
  expect_result(arguments, file, saved_as, CommandResult { stdout: "{printed}\n" })
}

fn expect_refusal(
  arguments: Str,
  file: [u8],
  message: Str,
  saved_as: Str? = none,
  exit_code: u8 = 1,
) {
  expect_result(arguments, file, saved_as, CommandResult { exit_code, stderr: "race: {message}\n" })
}

fn expect_wrong_command_line(arguments: Str, hint: Str) {
  with_tool(() => {
    ran = run_command(arguments)
    expect ran.exit_code == 2 and ran.stdout == "" and ran.stderr.contains(hint)
  })
}

test "each verdict is an answer, and exits with 0" with scenarios {
  (team, headline) = each(
    ("otters", "Otters: can still finish first alone."),
    ("Badgers", "Badgers: can still finish level at the top, but not first alone."),
    ("VOLES", "Voles: out of the race, and can't even finish level at the top."),
  )
  with_tool(() => {
    ran = run_command("{team} river")
    expect ran.exit_code == 0 and ran.stderr == "" and ran.stdout.lines()[0] == headline
  })
}

// Some of these begin with another, and some look like a number, a comment, a result or a heading.
const awkward_names: List<Text> = ["Red Kites", "Red", "1860 #2", "Red (2), Östers", "[games] 東京"]

test "from the file to the printed report, the club that's named gets a true answer" (
  race: SmallRace,
) {
  plain = race.league()
  teams = List.filled_by(plain.teams.size, i => Team { ..plain.teams[i], name: awkward_names[i] })
  league = League { teams, schedule: plain.schedule }

  var file = "[standings]\n"
  for team in teams { file.add("{team.name}: {team.wins}\n") }
  file.add("[games]\n")
  for series in league.schedule {
    count = if series.games == 1 { "" } else { ": {series.games}" }
    file.add("{teams[series.home].name} vs {teams[series.away].name.upper_ascii()}{count}\n")
  }

  printed = answer(teams[race.club()].name.lower_ascii(), file)
  expect audit.read_back(league, race.club(), printed) == model.fewest_wins(league, race.club())
  expect answer(teams[race.club()].name.lower_ascii(), file, is_brief: true)
    == audit.retype(teams[race.club()].name, printed)

  for opponent, team in teams {
    if model.without_trip(league, race.club(), opponent) is none { continue }
    about_trip = answer(teams[race.club()].name, file, trip_to: team.name.upper_ascii())
    expect audit.read_back_trip(league, race.club(), opponent, about_trip)
      == model.window(league, race.club(), opponent)
    expect answer(teams[race.club()].name, file, trip_to: team.name, is_brief: true)
      == "{about_trip.lines()[0]}\n"
  }
}

// The last two can't be a team's.
const names_to_mark: List<Text> = ["Red Kites", "Östers, C\u{200c}F", "בית\u{5f4}ר 2", "A vs B", ""]

// Puts a direction mark at each of the places, which count characters and go round the name.
fn with_marks(name: Str, marks: [(u8, Few)]) -> Text {
  var chars = name.char_list()
  for (place, kind) in marks {
    chars.insert(Int(place) % (chars.size + 1), ['\u{200e}', '\u{200f}', '\u{61c}'][kind % 3])
  }

  chars.map(char => "{char}").join("")
}

// The names are those of two teams, two sides of a game, the club and the opponent.
fn replies(names: [Text]) -> List<Text> {
  file = "[standings]\n{names[0]}: 1\n{names[1]}: 2\n[games]\n{names[2]} vs {names[3]}\n"
  [false, true].flat_map(is_brief => [
    answer(names[4], file, is_brief: is_brief) catch failure { failure.message },
    answer(names[4], file, trip_to: names[5], is_brief: is_brief) catch failure { failure.message },
  ])
}

test "direction marks in any of the names change no answer, and no message" (
  marks: [List<(u8, Few)>; 6],
  changed: u8,
  changed_to: Few,
) {
  for first in 0..3 {
    var names = List.filled_by(6, i => names_to_mark[(first + i % 2) % 3])
    expect replies(List.filled_by(6, i => with_marks(names[i], marks[i]))) == replies(names)

    names[Int(changed) % 6] = names_to_mark[changed_to]
    expect replies(List.filled_by(6, i => with_marks(names[i], marks[i]))) == replies(names)
  }
}

test "each club in the example gets a whole report" with scenarios {
  league = input.parse(river)
  club = each(0..5)
  with_tool(() => {
    printed = run_command("'{league.teams[club].name}' river").stdout
    expect audit.read_back(league, club, printed) == model.fewest_wins(league, club)
  })
}

test "the README's examples are all that the command prints" with scenarios {
  (club, options) = each(("Voles", ""), ("Otters", " --trip Herons"), ("Voles", " --brief"))
  command = "$ out/race {club} examples/river.txt{options}\n"
  (_, some(rest)) =
    readme.utf8_lossy().cut_text(command) else panic("the README has lost its example")
  var shown = ""
  for line in rest.lines() {
    if not (line.is_empty() or line.starts_with("    ")) { break }
    shown.add("{line.trim_prefix("    ")}\n")
  }

  expect_report("{club} river{options}", "", shown.trim_end())
}

test "the league can come from standard input" with scenarios {
  with_tool(() => {
    expect run_command("Otters", input: river.utf8_lossy()) == run_command("Otters river")
    expect run_command("Otters -", input: river.utf8_lossy()) == run_command("Otters river")
  })
}

test "a mistake is named, and no verdict is given" with scenarios {
  (arguments, file, message) = each(
    (
      "Moles river",
      "",
      `"Moles" isn't one of the teams: Herons, Red Kites, Otters, Badgers, Voles`,
    ),
    ("A", "", "there are no teams in the standings"),
    ("A", "[standings]\nA: 1\n[games]\nA vs B", `line 4: "B" isn't in the standings above`),
  )
  expect_refusal(arguments, file, message)
}

test "a file that's missing is named, and exits with 2" with scenarios {
  (club, name) = each(("A", "missing"), ("Otters", "missing.txt"))
  expect_refusal("{club} {name}", "", "\"{name}\": no such file or folder", exit_code: 2)
}

test "no club is a wrong command line" with scenarios {
  expect_wrong_command_line("", hint: "TEAM")
}

const needs_space = "a team or a game can't begin with #, and a comment here needs a space after it"

test "each kind of bad line has its own message" with scenarios {
  (line, message) = each(
    ("C", `expected a team and its wins, as in "Otters: 12"`),
    ("C\u{7}: 1", "the line has a control character in it"),
    ("C: D: 1", `"D: 1" isn't a whole number from 0 to 4,294,967,295`),
    ("a: 1", `"a" is already in the standings`),
    ("#1 Fans: 5", needs_space),
    ("[games]\n#A vs B", needs_space),
    ("A vs B", "games go under the heading [games]"),
    ("[games]\nA", `expected a game, as in "Otters vs Herons" or "Otters vs Herons: 3"`),
    ("[games]\nvs A", `expected a game, as in "Otters vs Herons" or "Otters vs Herons: 3"`),
    ("[games]\nA vs A", `"A" can't play against itself`),
    ("[games]\nA vs B\nB vs A: 4294967295", "there are more than 4,294,967,295 games left"),
  )
  file = "# Skipped lines count too.\n\n[standings]\nA: 1\nB: 2\n{line}"
  expect_refusal("A", file, "line {file.lines().size}: {message}")
}

const two_teams = "[standings]\nOtters: 12\nHerons: 13\n[games]\n"

test "a game or a team with a number in front isn't skipped as a comment" with scenarios {
  (arguments, file, number) = each(
    ("Otters", two_teams + "#41 Otters vs Herons\n#42 Herons vs Otters\n", 5),
    ("Otters", two_teams + "#2 Otters vs #1 Herons: 2\n", 5),
    ("Otters --brief", "[standings]\n#1 Herons 14\nOtters: 12\n[games]\n", 2),
    ("Otters", "[standings]\n#East\nOtters: 12\n[games]\n", 2),
  )
  expect_refusal(arguments, file, "line {number}: {needs_space}")
}

const one_league = "there's already a [standings] heading, and a file holds one league"

test "a second league in the file doesn't put the club out of its own" with scenarios {
  file =
    two_teams + "Otters vs Herons: 2\n{each("[standings]", "[ Standings ]")}\nMoles: 15\n[games]\n"
  expect_refusal("Otters", file, "line 6: {one_league}")
}

test "a file that isn't a league is refused at its first line" with scenarios {
  expect_refusal("A", [0xff, 0xfe], "line 1: the line isn't UTF-8")
  expect_refusal("A", "Team,Wins", "line 1: expected the heading [standings] or [games]")
}

const missing_heading = "the heading [games] is missing: "
  + "list the remaining games under it, or leave it empty if none are left"

test "a forgotten [games] heading doesn't put a live club out of the race" with scenarios {
  file = "[standings]\nOtters: 12\nHerons: 14\n\nOtters v Herons: 3\n"
  expect_refusal("Otters", file, missing_heading)
}

test "a final table is refused, even with the heading in a comment" with scenarios {
  file = "[standings]\nOtters: 12\nHerons: 14\n{each("", "# [games]\n")}"
  expect_refusal("Herons final.txt", file, missing_heading, saved_as: "final.txt")
}

test "a bad line is reported first, then no teams, the heading, and the club" with scenarios {
  (file, message) = each(
    (
      "[standings]\nOtters: 12\nHerons: plenty\n",
      `line 3: "plenty" isn't a whole number from 0 to 4,294,967,295`,
    ),
    ("[standings]\nOtters vs Herons\n", "line 2: games go under the heading [games]"),
    ("[standings]\n", "there are no teams in the standings"),
    ("[standings]\nOtters: 12\nHerons: 14\n", missing_heading),
    ("[standings]\nHerons: 14\n[games]\n", `"Voles" isn't one of the teams: Herons`),
  )
  expect_refusal("Voles", file, message)
}

test "with the heading, a name in the standings that looks like a game is a team" with scenarios {
  file = "[standings]\nOtters: 4\nHenry V School: 3\n[ Games ]\n"
  expect_report("Otters", file, """
    Otters: sure to finish first alone.
    With 4 wins and 0 games left, the club's best total is 4.

    Fewest wins needed, if the other results go the club's way:
      To finish first alone     0 of 0
      To finish at least level  0 of 0

    Wins that make it certain, whatever the other results:
      To finish first alone     0 of 0
      To finish at least level  0 of 0

    One way to finish first alone, with 0 more wins:
      No games are left.

      Place  Team            Wins
      1      Otters             4
      2      Henry V School     3
    """)
}

test "a finished season's empty heading can come before the standings" with scenarios {
  file = "[games]\n[standings]\nOtters: 12\nHerons: 14\n"
  expect_report("Otters", file, """
    Otters: out of the race, and can't even finish level at the top.
    With 12 wins and 0 games left, the club's best total is 12.

    Fewest wins needed, if the other results go the club's way:
      To finish first alone     no number is enough
      To finish at least level  no number is enough

    Why the club is out:
      One rival, Herons, already has 14 wins, which beats the club's best total of 12.
    """)
}

test "a club that needs no wins to hope is told how many it needs to be certain" with scenarios {
  file = "[standings]\nOtters: 12\nHerons: 10\nRed Kites: 4\n[games]\n"
    + "Otters vs Herons\nOtters vs Red Kites: 3\nHerons vs Red Kites: 3\n"
  expect_report("Otters", file, """
    Otters: can still finish first alone.
    With 12 wins and 4 games left, the club's best total is 16.

    Fewest wins needed, if the other results go the club's way:
      To finish first alone     0 of 4
      To finish at least level  0 of 4

    Wins that make it certain, whatever the other results:
      To finish first alone     3 of 4
      To finish at least level  2 of 4

    One way to finish first alone, with 0 more wins:
      Games                Won by
      Otters vs Herons     Herons (1)
      Otters vs Red Kites  Red Kites (3)
      Herons vs Red Kites  Red Kites (3)

      Place  Team       Wins
      1      Otters       12
      2      Herons       11
      3      Red Kites    10
    """)
}

test "a club that can be caught but not passed is sure to finish at least level" with scenarios {
  file = "[standings]\nOtters: 12\nHerons: 10\nRed Kites: 4\n[games]\n"
    + "Herons vs Otters\nHerons vs Red Kites\n"
  expect_report("Otters", file, """
    Otters: sure to finish at least level, and can still finish first alone.
    With 12 wins and 1 game left, the club's best total is 13.

    Fewest wins needed, if the other results go the club's way:
      To finish first alone     0 of 1
      To finish at least level  0 of 1

    Wins that make it certain, whatever the other results:
      To finish first alone     1 of 1
      To finish at least level  0 of 1

    One way to finish first alone, with 0 more wins:
      Games                Won by
      Herons vs Otters     Herons (1)
      Herons vs Red Kites  Red Kites (1)

      Place  Team       Wins
      1      Otters       12
      2      Herons       11
      3      Red Kites     5
    """)
}

test "a trip is shown results in which it decides everything" with scenarios {
  file = "[standings]\nOtters: 10\nHerons: 12\nRed Kites: 9\n[games]\n"
    + "Otters vs Herons\nOtters vs Red Kites\nRed Kites vs Herons\nHerons vs Otters\nOtters vs Herons: 0\n"
  expect_report("Otters --trip Herons", file, """
    Otters: the game against Herons can still matter.

    Wins in the club's other games with which it can matter:
      Fewest  1 of 2
      Most    2 of 2

    One way for it to matter:
      Games                Won by
      Otters vs Herons     Otters (1)
      Otters vs Red Kites  Otters (1)
      Red Kites vs Herons  Red Kites (1)

    If the club wins, it finishes first alone:
      Place  Team       Wins
      1      Otters       13
      2      Herons       12
      3      Red Kites    10

    If the club loses, it finishes below the top:
      Place  Team       Wins
      1      Herons       13
      2      Otters       12
      3      Red Kites    10
    """)
}

test "the last game of all can matter, and the opponent is named as the club is" with scenarios {
  file = "[standings]\nOtters: 11\nHerons: 12\nRed Kites: 10\nVoles: 3\n[games]\n"
    + "Red Kites vs Otters\n"
  expect_report("--trip 'red  kites' otters -", file, """
    Otters: the game against Red Kites can still matter.

    Wins in the club's other games with which it can matter:
      Fewest  0 of 0
      Most    0 of 0

    One way for it to matter:
      No other games are left.

    If the club wins, it finishes level at the top:
      Place  Team       Wins
      1=     Otters       12
      1=     Herons       12
      3      Red Kites    10
      4      Voles         3

    If the club loses, it finishes below the top:
      Place  Team       Wins
      1      Herons       12
      2=     Otters       11
      2=     Red Kites    11
      4      Voles         3
    """)
}

test "a trip can be one of billions of games" with scenarios {
  file = "[standings]\nOtters: 0\nHerons: 0\n[games]\nOtters vs Herons: 4294967295\n"
  expect_report("Otters --trip Herons", file, """
    Otters: the game against Herons can still matter.

    Wins in the club's other games with which it can matter:
      Fewest  2147483647 of 4294967294
      Most    2147483647 of 4294967294

    One way for it to matter:
      Games             Won by
      Otters vs Herons  Otters (2147483647), Herons (2147483647)

    If the club wins, it finishes first alone:
      Place  Team          Wins
      1      Otters  2147483648
      2      Herons  2147483647

    If the club loses, it finishes below the top:
      Place  Team          Wins
      1      Herons  2147483648
      2      Otters  2147483647
    """)
}

test "a trip can't matter to a club that's out" with scenarios {
  expect_report("Voles --trip Otters", river, """
    Voles: the game against Otters can't matter.

    Why the club is out:
      Wins so far for Herons     15
      Wins so far for Red Kites  15
      Games left among them       2
      Their total, at least      32

      These 2 rivals must average at least 32 / 2 = 16.
      So one of them reaches 16 wins, which beats the club's best total of 15.
    """)
}

test "a trip can't matter to a club that's sure to finish first alone" with scenarios {
  file = "[standings]\nOtters: 14\nHerons: 11\nRed Kites: 9\n[games]\n"
    + "Otters vs Herons\nHerons vs Red Kites\nRed Kites vs Otters: 2\n"
  printed = """
    Otters: the game against Red Kites can't matter.

    Why the club is sure to finish first alone:
      The club already has 14 wins, and no rival's best total is more than 13.
    """
  expect_report("Otters league.txt --trip 'Red Kites'", file, printed, saved_as: "league.txt")
}

test "a trip needs a game between two of the teams, even if the club is out" with scenarios {
  file = "[standings]\nOtters: 2\nHerons: 9\nRed Kites: 4\n[games]\n"
    + "Otters vs Herons: 0\nOtters vs Red Kites\n"
  (arguments, message) = each(
    ("Otters --trip Herons", "no game is left between Otters and Herons"),
    ("herons --trip 'RED KITES'", "no game is left between Herons and Red Kites"),
    ("otters --trip OTTERS", "no game is left between Otters and Otters"),
    ("Otters --trip Moles", `"Moles" isn't one of the teams: Otters, Herons, Red Kites`),
    ("Otters --trip ''", `"" isn't one of the teams: Otters, Herons, Red Kites`),
    ("Voles --trip Moles", `"Voles" isn't one of the teams: Otters, Herons, Red Kites`),
  )
  expect_refusal(arguments, file, message)
  expect_refusal(arguments, "[standings]\nA: 1", missing_heading)
}

test "--trip with no name is a wrong command line" with scenarios {
  expect_wrong_command_line("Otters river --trip", hint: "--trip")
}

const four_meetings = "[standings]\nOtters: 10\nHerons: 11\nRed Kites: 4\nVoles: 3\n[games]\n"
  + "Otters vs Herons: 4\nRed Kites vs Voles\n"

test "--brief gives a club that's in the race its fewest wins, wherever it's put" with scenarios {
  arguments = each("Otters --brief", "--brief Otters", "Otters --brief -", "Otters - --brief")
  expect_report(
    arguments,
    four_meetings,
    "Otters: can still finish first. Fewest wins needed, if the other results go the club's way: 3 of 4.",
  )
}

test "--brief says that its fewest wins need the other results to go the club's way"
    with scenarios {
  (file, gist) = each(
    (
      "[standings]\nOtters: 12\nHerons: 10\nRed Kites: 4\n[games]\n"
        + "Otters vs Herons\nOtters vs Red Kites: 3\nHerons vs Red Kites: 3\n",
      "can still finish first. Fewest wins needed, if the other results go the club's way: 0 of 4",
    ),
    (
      "[standings]\nOtters: 13\nHerons: 12\n[games]\nOtters vs Herons\n",
      "sure to finish at least level, and can still finish first alone. "
        + "Fewest wins needed to finish alone, if the other results go the club's way: 1 of 1",
    ),
    (
      "#Week: 9\n[standings]\n# 1 Fans: 14\nOtters: 12\nHerons: 13\n[games]\n## Round 10\n"
        + "Otters vs Herons\n###\n# 41 Otters vs Herons\n[games]\nHerons vs Otters\n",
      "can still finish first. Fewest wins needed, if the other results go the club's way: 2 of 2",
    ),
  )
  expect_report("Otters --brief", file, "Otters: {gist}.")
}

test "--brief says that a club has first place wrapped up" with scenarios {
  file = "[standings]\nOtters: 9\nHerons: 11\nRed Kites: 14\n[games]\n"
    + "Red Kites vs Herons\nHerons vs Otters\nOtters vs Red Kites: 2\n"
  expect_report("--brief 'red  kites' -", file, "Red Kites: sure to finish first.")
}

test "--brief gives a club that's out its best total and the rivals that prove it" with scenarios {
  (arguments, file, gist) = each(
    ("Voles --brief river", "", "15 wins at best. Herons and Red Kites must average at least 16"),
    (
      "Voles --brief",
      "[standings]\nHerons: 15\nVoles: 13\nRed Kites: 14\nBadgers: 14\nOtters: 6\n[games]\nHerons vs Red Kites\nRed Kites vs Badgers\nBadgers vs Herons\nVoles vs Otters: 2\n",
      "15 wins at best. Herons, Red Kites and Badgers must average at least 15 1/3",
    ),
    (
      "Voles --brief",
      "[standings]\nHerons: 9\nVoles: 0\n[games]\nVoles vs Herons\n",
      "1 win at best. Herons must finish with at least 9",
    ),
  )
  expect_report(arguments, file, "Voles: out of the race, with {gist}.")
}

test "--brief quotes the rivals whose names would run together" with scenarios {
  (file, gist) = each(
    (
      "[standings]\nOtters: 10\nBrighton and Hove: 10\nDagenham and Redbridge: 10\n[games]\n"
        + "Brighton and Hove vs Dagenham and Redbridge\n",
      `10 wins at best. "Brighton and Hove" and "Dagenham and Redbridge" must average at least 10 1/2`,
    ),
    (
      "[standings]\nOtters: 11\nBrighton And Hove: 10\nKites, Red: 10\nHighland: 10\n[games]\n"
        + "Brighton And Hove vs Kites, Red: 2\nKites, Red vs Highland\nHighland vs Brighton And Hove\n",
      `11 wins at best. "Brighton And Hove", "Kites, Red" and Highland must average at least 11 1/3`,
    ),
    (
      "[standings]\nOtters: 10\nRock-and-Roll: 10\nAndover: 10\n[games]\nAndover vs Rock-and-Roll\n",
      `10 wins at best. "Rock-and-Roll" and Andover must average at least 10 1/2`,
    ),
  )
  expect_report("Otters --brief", file, "Otters: out of the race, with {gist}.")
}

test "--brief with --trip prints the first line of the trip's report" with scenarios {
  (arguments, line) = each(
    ("Otters --brief --trip herons", "Otters: the game against Herons can still matter."),
    ("Voles --trip 'red kites' --brief", "Voles: the game against Red Kites can't matter."),
  )
  expect_report(arguments, four_meetings, line)
}

test "a name that's copied from a chat matches, and is printed without its marks" with scenarios {
  (arguments, file) = each(
    (
      "Otters\u{200f} --brief",
      "[standings]\nOtters\u{200e}: 12\n\u{200f}Red \u{61c}Kites\u{200e}: 14\n[games]\n"
        + "\u{200e}Otters vs Red Kites\u{200f}\n",
    ),
    (
      "Otters\u{200e} --brief",
      "[standings]\nOtters: 12\nRed Kites: 14\n[games]\nOtters vs Red Kites\n",
    ),
  )
  expect_report(
    arguments,
    file,
    "Otters: out of the race, with 13 wins at best. Red Kites must finish with at least 14.",
  )
}

test "a mistake is refused in the same way with --brief" with scenarios {
  (arguments, file, exit_code) = each(
    ("Otters --trip Voles", four_meetings, 1),
    ("Otters --trip Moles", four_meetings, 1),
    ("Moles", four_meetings, 1),
    ("Otters", "", 1),
    ("Otters", "[standings]\nOtters: 1\n", 1),
    ("Otters", "[standings]\nOtters: plenty\n[games]\n", 1),
    ("Otters missing", "", 2),
    ("Otters river extra", "", 2),
    ("", "", 2),
  )
  with_tool(() => {
    ran = run_command(arguments, input: file)
    expect ran.exit_code == exit_code and ran.stdout == ""
    expect run_command("{arguments} --brief", input: file) == ran
    expect run_command("--brief {arguments}", input: file) == ran
  })
}

test "--brief isn't taken for the opponent's name" with scenarios {
  expect_wrong_command_line("Otters river --trip --brief", hint: "--trip needs a value")
}

// An entry is a team or a game, to suit the heading above it.
type LineKind = entry | comment | standings_heading | games_heading

const standings_headings: List<Text> = [
  "[standings]",
  "[ Standings ]",
  "\t[STANDINGS] \r",
  "\u{feff}[standings]",
  "[\u{a0}standings]\u{200b}",
]

const games_headings: List<Text> = [
  "[games]",
  "[ Games ]",
  "\t[GAMES] \r",
  "\u{feff}[games]",
  "[\u{a0}games]\u{200b}",
]

// These comments and names look like the heading, or like a game.
const misleading_comments: List<Text> = [
  "# [games]", "#\t[games]", " ## [Games]", "# A vs B: 3", "#",
]

const misleading_names: List<Text> = ["Otters v Herons", "A - B", "Games", "[games]", "[games] #"]

test "a file gets a true answer just if it has one [standings] heading, and [games] anywhere" (
  games_first: Bool,
  lines: List<(LineKind, Few)>,
) {
  var file = if games_first { "[games]" } else { "[standings]" }
  var in_games = games_first, teams = List<Team>(), schedule = List<Series>()
  var has_standings = not games_first
  for (kind, choice) in lines {
    match kind {
      :entry if not in_games and teams.size < 5 => {
        name = "{misleading_names[choice]} {teams.size}"
        file.add("\n{name}: {choice}")
        teams.push(Team { name, wins: u32(choice) })
      }
      :entry if in_games and teams.size >= 2 and schedule.size < 5 => {
        file.add("\n{teams[0].name} vs {teams[teams.size - 1].name}: {choice}")
        schedule.push(Series { home: 0, away: teams.size - 1, games: u32(choice) })
      }
      :entry | :comment => file.add("\n{misleading_comments[choice]}")
      :standings_heading => {
        if has_standings {
          // The rest is drawn without this line, so that long files still get an answer.
          refused = "{file}\n{standings_headings[choice]}\nMoles: 15\n[games]"
          expect (answer("Moles", refused) catch failure { failure.message })
            == "line {file.count("\n") + 2}: {one_league}"
          continue
        }

        file.add("\n{standings_headings[choice]}")
        has_standings = true
        in_games = false
      }
      :games_heading => {
        file.add("\n{games_headings[choice]}")
        in_games = true
      }
    }
  }

  if teams.is_empty() {
    expect answer("Voles", file) fails Failure {
      message: "there are no teams in the standings",
      ..,
    }
  } else if games_first or lines.any(((kind, _)) => kind == :games_heading) {
    league = League { teams, schedule }
    expect audit.read_back(league, 0, answer(teams[0].name, file)) == model.fewest_wins(league, 0)
  } else {
    expect (answer(teams[0].name, file) catch failure { failure.message }) == missing_heading
  }
}

test "the help explains the file, the wins that are certain, the trip and --brief" with scenarios {
  words = each("[standings]\n", "certain", "--trip OPPONENT", "matter", "--brief")
  with_tool(() => { expect run_command("--help").stdout.contains(words) })
}

test "a reader that goes away ends the tool with 141" with scenarios {
  with_tool(() => {
    process = start_command("Otters river")
    process.close_output()
    expect process.wait_for_exit(1m) == 141
  })
}

test "a club that can only tie is shown the group of rivals that stops it" with scenarios {
  file = "[standings]\nOtters: 10\nHerons: 10\nRed Kites: 10\nVoles: 3\n[games]\n"
    + "Otters vs Voles\nHerons vs Red Kites: 2\n"
  expect_report("Otters", file, """
    Otters: can still finish level at the top, but not first alone.
    With 10 wins and 1 game left, the club's best total is 11.

    Fewest wins needed, if the other results go the club's way:
      To finish first alone     no number is enough
      To finish at least level  1 of 1

    Wins that make it certain, whatever the other results:
      To finish first alone     no number is enough
      To finish at least level  no number is enough

    One way to finish level at the top, with 1 more win:
      Games                Won by
      Otters vs Voles      Otters (1)
      Herons vs Red Kites  Herons (1), Red Kites (1)

      Place  Team       Wins
      1=     Otters       11
      1=     Herons       11
      1=     Red Kites    11
      4      Voles         3

    Why the club can't finish first alone:
      Wins so far for Herons     10
      Wins so far for Red Kites  10
      Games left among them       2
      Their total, at least      22

      These 2 rivals must average at least 22 / 2 = 11.
      So one of them reaches 11 wins, which matches the club's best total of 11.
    """)
}

test "a club is shown both scenarios when a tie takes fewer wins" with scenarios {
  file = "[standings]\nOtters: 10\nHerons: 10\n[games]\nOtters vs Herons: 4\n"
  expect_report("Otters", file, """
    Otters: can still finish first alone.
    With 10 wins and 4 games left, the club's best total is 14.

    Fewest wins needed, if the other results go the club's way:
      To finish first alone     3 of 4
      To finish at least level  2 of 4

    Wins that make it certain, whatever the other results:
      To finish first alone     3 of 4
      To finish at least level  2 of 4

    One way to finish first alone, with 3 more wins:
      Games             Won by
      Otters vs Herons  Otters (3), Herons (1)

      Place  Team    Wins
      1      Otters    13
      2      Herons    11

    One way to finish level at the top, with 2 more wins:
      Games             Won by
      Otters vs Herons  Otters (2), Herons (2)

      Place  Team    Wins
      1=     Otters    12
      1=     Herons    12
    """)
}

test "a club that's out is shown three rivals and their exact average" with scenarios {
  file = "[standings]\nHerons: 15\nVoles: 13\nRed Kites: 14\nBadgers: 14\nOtters: 6\n[games]\n"
    + "Herons vs Red Kites\nRed Kites vs Badgers\nBadgers vs Herons\nVoles vs Otters: 2\n"
  expect_report("Voles", file, """
    Voles: out of the race, and can't even finish level at the top.
    With 13 wins and 2 games left, the club's best total is 15.

    Fewest wins needed, if the other results go the club's way:
      To finish first alone     no number is enough
      To finish at least level  no number is enough

    Why the club is out:
      Wins so far for Herons     15
      Wins so far for Red Kites  14
      Wins so far for Badgers    14
      Games left among them       3
      Their total, at least      46

      These 3 rivals must average at least 46 / 3 = 15 1/3.
      So one of them reaches 16 wins, which beats the club's best total of 15.
    """)
}

test "a trip can be the difference between first alone and level" with scenarios {
  file = "[standings]\nOtters: 9\nHerons: 7\nRed Kites: 9\n[games]\nHerons vs Otters\n"
  expect_report("Otters --trip Herons", file, """
    Otters: the game against Herons can still matter.

    Wins in the club's other games with which it can matter:
      Fewest  0 of 0
      Most    0 of 0

    One way for it to matter:
      No other games are left.

    If the club wins, it finishes first alone:
      Place  Team       Wins
      1      Otters       10
      2      Red Kites     9
      3      Herons        7

    If the club loses, it finishes level at the top:
      Place  Team       Wins
      1=     Otters        9
      1=     Red Kites     9
      3      Herons        8
    """)
}

test "--brief says which finish it means wherever a tie makes a difference" with scenarios {
  (file, gist) = each(
    (
      "[standings]\nOtters: 10\nHerons: 10\n[games]\nOtters vs Herons: 4\n",
      "can still finish first alone. Fewest wins needed, if the other results go the club's way: "
        + "3 of 4, or 2 of 4 to finish level",
    ),
    (
      "[standings]\nOtters: 9\nHerons: 8\nRed Kites: 8\n[games]\nHerons vs Red Kites\n",
      "sure to finish level at the top, but not first alone",
    ),
  )
  expect_report("Otters --brief", file, "Otters: {gist}.")
}
