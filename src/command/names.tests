// Awkward names, and names with direction marks, from the file to the printed answer.
import server/scenarios
import ../audit
import ../league { League, Team }
import ../main { expect_report, reply }
import ../model
import ../samples { Few, SmallRace }

// Some of these begin with another, and some look like a number, a comment, a result or a heading.
const awkward_names: List<Text> = ["Red Kites", "Red", "1860 #2", "Red (2), Östers", "[games] 東京"]

test "from the file to the printed report, the club that's named gets a true answer" (
  race: SmallRace,
) {
  plain = race.league()
  teams = List.filled_by(plain.teams.size, i => Team { ..plain.teams[i], name: awkward_names[i] })
  league = League { teams, schedule: plain.schedule }

  var file = "[standings]\n"
  for team in teams { file.add("{team.name}: {team.wins}\n") }
  file.add("[games]\n")
  for series in league.schedule {
    count = if series.games == 1 { "" } else { ": {series.games}" }
    file.add("{teams[series.home].name} vs {teams[series.away].name.upper_ascii()}{count}\n")
  }

  printed = reply(teams[race.club()].name.lower_ascii(), file)
  expect audit.read_back(league, race.club(), printed) == model.fewest_wins(league, race.club())
  expect reply(teams[race.club()].name.lower_ascii(), file, is_brief: true)
    == audit.retype(teams[race.club()].name, printed)

  for opponent, team in teams {
    if model.without_trip(league, race.club(), opponent) is none { continue }
    about_trip = reply(teams[race.club()].name, file, trip_to: team.name.upper_ascii())
    expect audit.read_back_trip(league, race.club(), opponent, about_trip)
      == model.window(league, race.club(), opponent)
    expect reply(teams[race.club()].name, file, trip_to: team.name, is_brief: true)
      == "{about_trip.lines()[0]}\n"
  }
}

test "a name that's copied from a chat matches, and is printed without its marks" with scenarios {
  (arguments, file) = each(
    (
      "Otters\u{200f} --brief",
      "[standings]\nOtters\u{200e}: 12\n\u{200f}Red \u{61c}Kites\u{200e}: 14\n[games]\n"
        + "\u{200e}Otters vs Red Kites\u{200f}\n",
    ),
    (
      "Otters\u{200e} --brief",
      "[standings]\nOtters: 12\nRed Kites: 14\n[games]\nOtters vs Red Kites\n",
    ),
  )
  expect_report(
    arguments,
    file,
    "Otters: out of the race, with 13 wins at best. Red Kites must finish with at least 14.",
  )
}

// The last two can't be a team's.
const names_to_mark: List<Text> = ["Red Kites", "Östers, C\u{200c}F", "בית\u{5f4}ר 2", "A vs B", ""]

// Puts a direction mark at each of the places, which count characters and go round the name.
fn with_marks(name: Str, marks: [(u8, Few)]) -> Text {
  var chars = name.char_list()
  for (place, kind) in marks {
    chars.insert(Int(place) % (chars.size + 1), ['\u{200e}', '\u{200f}', '\u{61c}'][kind % 3])
  }

  chars.map(char => "{char}").join("")
}

// The names are those of two teams, two sides of a game, the club and the opponent.
fn replies(names: [Text]) -> List<Text> {
  file = "[standings]\n{names[0]}: 1\n{names[1]}: 2\n[games]\n{names[2]} vs {names[3]}\n"
  [false, true].flat_map(is_brief => [
    reply(names[4], file, is_brief: is_brief),
    reply(names[4], file, trip_to: names[5], is_brief: is_brief),
  ])
}

test "direction marks in any of the names change no answer, and no message" (
  marks: [List<(u8, Few)>; 6],
  changed: u8,
  changed_to: Few,
) {
  for first in 0..3 {
    var names = List.filled_by(6, i => names_to_mark[(first + i % 2) % 3])
    expect replies(List.filled_by(6, i => with_marks(names[i], marks[i]))) == replies(names)

    names[Int(changed) % 6] = names_to_mark[changed_to]
    expect replies(List.filled_by(6, i => with_marks(names[i], marks[i]))) == replies(names)
  }
}
