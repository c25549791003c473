// A file needs one [standings] heading, and a [games] heading anywhere.
import server/scenarios
import ../audit
import ../league { League, Series, Team }
import ../main { expect_refusal, expect_report, missing_heading, reply, two_teams }
import ../model
import ../samples { Few }

test "a forgotten [games] heading doesn't put a live club out of the race" with scenarios {
  file = "[standings]\nOtters: 12\nHerons: 14\n\nOtters v Herons: 3\n"
  expect_refusal("Otters", file, missing_heading)
}

test "a final table is refused, even with the heading in a comment" with scenarios {
  file = "[standings]\nOtters: 12\nHerons: 14\n{each("", "# [games]\n")}"
  expect_refusal("Herons final.txt", file, missing_heading, saved_as: "final.txt")
}

test "with the heading, a name in the standings that looks like a game is a team" with scenarios {
  file = "[standings]\nOtters: 4\nHenry V School: 3\n[ Games ]\n"
  expect_report("Otters", file, """
    Otters: sure to finish first alone.
    With 4 wins and 0 games left, the club's best total is 4.

    Fewest wins needed, if the other results go the club's way:
      To finish first alone     0 of 0
      To finish at least level  0 of 0

    Wins that make it certain, whatever the other results:
      To finish first alone     0 of 0
      To finish at least level  0 of 0

    One way to finish first alone, with 0 more wins:
      No games are left.

      Place  Team            Wins
      1      Otters             4
      2      Henry V School     3
    """)
}

test "a finished season's empty heading can come before the standings" with scenarios {
  file = "[games]\n[standings]\nOtters: 12\nHerons: 14\n"
  expect_report("Otters", file, """
    Otters: out of the race, and can't even finish level at the top.
    With 12 wins and 0 games left, the club's best total is 12.

    Fewest wins needed, if the other results go the club's way:
      To finish first alone     no number is enough
      To finish at least level  no number is enough

    Why the club is out:
      One rival, Herons, already has 14 wins, which beats the club's best total of 12.
    """)
}

const one_league = "there's already a [standings] heading, and a file holds one league"

test "a second league in the file doesn't put the club out of its own" with scenarios {
  file =
    two_teams + "Otters vs Herons: 2\n{each("[standings]", "[ Standings ]")}\nMoles: 15\n[games]\n"
  expect_refusal("Otters", file, "line 6: {one_league}")
}

// An entry is a team or a game, to suit the heading above it.
type LineKind = entry | comment | standings_heading | games_heading

const standings_headings: List<Text> = [
  "[standings]",
  "[ Standings ]",
  "\t[STANDINGS] \r",
  "\u{feff}[standings]",
  "[\u{a0}standings]\u{200b}",
]

const games_headings: List<Text> = [
  "[games]",
  "[ Games ]",
  "\t[GAMES] \r",
  "\u{feff}[games]",
  "[\u{a0}games]\u{200b}",
]

// These comments and names look like the heading, or like a game.
const misleading_comments: List<Text> = [
  "# [games]", "#\t[games]", " ## [Games]", "# A vs B: 3", "#",
]

const misleading_names: List<Text> = ["Otters v Herons", "A - B", "Games", "[games]", "[games] #"]

test "a file gets a true answer just if it has one [standings] heading, and [games] anywhere" (
  games_first: Bool,
  lines: List<(LineKind, Few)>,
) {
  var file = if games_first { "[games]" } else { "[standings]" }
  var in_games = games_first, teams = List<Team>(), schedule = List<Series>()
  var has_standings = not games_first
  for (kind, choice) in lines {
    match kind {
      :entry if not in_games and teams.size < 5 => {
        name = "{misleading_names[choice]} {teams.size}"
        file.add("\n{name}: {choice}")
        teams.push(Team { name, wins: u32(choice) })
      }
      :entry if in_games and teams.size >= 2 and schedule.size < 5 => {
        file.add("\n{teams[0].name} vs {teams[teams.size - 1].name}: {choice}")
        schedule.push(Series { home: 0, away: teams.size - 1, games: u32(choice) })
      }
      :entry | :comment => file.add("\n{misleading_comments[choice]}")
      :standings_heading => {
        if has_standings {
          // The rest is drawn without this line, so that long files still get an answer.
          refused = "{file}\n{standings_headings[choice]}\nMoles: 15\n[games]"
          expect reply("Moles", refused) == "refused: line {file.count("\n") + 2}: {one_league}"
          continue
        }

        file.add("\n{standings_headings[choice]}")
        has_standings = true
        in_games = false
      }
      :games_heading => {
        file.add("\n{games_headings[choice]}")
        in_games = true
      }
    }
  }

  if teams.is_empty() {
    expect reply("Voles", file) == "refused: there are no teams in the standings"
  } else if games_first or lines.any(((kind, _)) => kind == :games_heading) {
    league = League { teams, schedule }
    expect audit.read_back(league, 0, reply(teams[0].name, file)) == model.fewest_wins(league, 0)
  } else {
    expect reply(teams[0].name, file) == "refused: {missing_heading}"
  }
}
