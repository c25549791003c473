import ./audit
import ./model
import ./samples { Few, SmallRace, league_of, leagues_of_three, tight_league }
import ./verdict { decide }

fn report_on(league: League, club: TeamId = 0) -> Text {
  describe(league, club, decide(league, club))
}

fn summary_of(league: League, club: TeamId = 0) -> Text {
  summarize(league, club, decide(league, club))
}

test "a club that's out is shown the sum and the average" {
  expect report_on(league_of([9, 10, 10, 2], [(0, 3, 1), (1, 2, 1)])) == """
    T0: out of the race, and can't even finish level at the top.
    With 9 wins and 1 game left, the club's best total is 10.

    Fewest wins needed, if the other results go the club's way:
      To finish first alone     no number is enough
      To finish at least level  no number is enough

    Why the club is out:
      Wins so far for T1     10
      Wins so far for T2     10
      Games left among them   1
      Their total, at least  21

      These 2 rivals must average at least 21 / 2 = 10 1/2.
      So one of them reaches 11 wins, which beats the club's best total of 10.

    """
}

test "a club that can only finish level is shown the tie, and why it can't do better" {
  expect report_on(league_of([8, 10, 3], [(0, 2, 2), (1, 2, 1), (0, 1, 0)])) == """
    T0: can still finish level at the top, but not first alone.
    With 8 wins and 2 games left, the club's best total is 10.

    Fewest wins needed, if the other results go the club's way:
      To finish first alone     no number is enough
      To finish at least level  2 of 2

    Wins that make it certain, whatever the other results:
      To finish first alone     no number is enough
      To finish at least level  no number is enough

    One way to finish level at the top, with 2 more wins:
      Games     Won by
      T0 vs T2  T0 (2)
      T1 vs T2  T2 (1)

      Place  Team  Wins
      1=     T0      10
      1=     T1      10
      3      T2       4

    Why the club can't finish first alone:
      One rival, T1, already has 10 wins, which matches the club's best total of 10.

    """
}

test "a club whose deciding game can't end level is told that it can finish alone" {
  expect report_on(league_of([7, 7], [(1, 0, 1)])) == """
    T0: can still finish first alone.
    With 7 wins and 1 game left, the club's best total is 8.

    Fewest wins needed, if the other results go the club's way:
      To finish first alone     1 of 1
      To finish at least level  1 of 1

    Wins that make it certain, whatever the other results:
      To finish first alone     1 of 1
      To finish at least level  1 of 1

    One way to finish first alone, with 1 more win:
      Games     Won by
      T1 vs T0  T0 (1)

      Place  Team  Wins
      1      T0       8
      2      T1       7

    """
}

test "each rival in a proof is shown with its own wins" {
  expect report_on(league_of([10, 8, 10, 9], [(1, 2, 2), (3, 1, 2)])).ends_with("""
    Why the club is out:
      Wins so far for T1      8
      Wins so far for T2     10
      Wins so far for T3      9
      Games left among them   4
      Their total, at least  31

      These 3 rivals must average at least 31 / 3 = 10 1/3.
      So one of them reaches 11 wins, which beats the club's best total of 10.

    """)
}

test "both scenarios are shown when a tie takes fewer wins" {
  report = report_on(league_of([0, 0], [(0, 1, 4)]))
  expect report.contains(
    "first alone, with 3 more wins:\n  Games     Won by\n  T0 vs T1  T0 (3), T1 (1)"
  )
  expect report.contains(
    "the top, with 2 more wins:\n  Games     Won by\n  T0 vs T1  T0 (2), T1 (2)"
  )
}

test "a finished season has a final table and no results" {
  expect report_on(league_of([2, 1], [])).contains("0 more wins:\n  No games are left.\n\n  Place")
}

fn expect_true_report(league: League, club: TeamId) {
  report = report_on(league, club)
  expect audit.read_back(league, club, report) == model.fewest_wins(league, club)
  expect audit.read_certain_wins(league, club, report) == model.certain_wins(league, club)
  expect summary_of(league, club) == audit.retype("T{club}", report)
}

test "every line of a report is true" (race: SmallRace) {
  expect_true_report(race.league(), race.club())
}

// Generated races seldom need a group of rivals, and these leagues have every kind of report.
test "every line is true in each league of three with up to two wins each and three games a pair" {
  for league in leagues_of_three() { expect_true_report(league, club: 1) }
}

test "a full-sized league gets a verdict, and every line of its report adds up" (seed: u32) {
  league = tight_league(seed)
  _ = audit.read_back(league, 0, report_on(league))
}

test "the first line says what the club is sure of, only if it can't finish below the top" {
  (league, answer) = each(
    (league_of([9, 7], [(0, 1, 1)]), "sure to finish first alone"),
    (league_of([0], []), "sure to finish first alone"),
    (
      league_of([9, 8], [(0, 1, 1)]),
      "sure to finish at least level, and can still finish first alone",
    ),
    (league_of([9, 9], []), "sure to finish level at the top, but not first alone"),
    (league_of([9, 8, 8], [(1, 2, 1)]), "sure to finish level at the top, but not first alone"),
    (league_of([9, 8], [(0, 1, 2)]), "can still finish first alone"),
    (league_of([9, 8, 8], [(1, 2, 2)]), "can still finish level at the top, but not first alone"),
  )
  expect report_on(league).lines()[0] == "T0: {answer}."
}

test "a summary says a plain \"first\" only where a tie makes no difference" {
  condition = "if the other results go the club's way"
  (league, gist) = each(
    (league_of([9, 7], [(0, 1, 1)]), "sure to finish first"),
    (league_of([0], []), "sure to finish first"),
    (
      league_of([7, 7], [(0, 1, 1)]),
      "can still finish first. Fewest wins needed, {condition}: 1 of 1",
    ),
    (
      league_of([9, 7, 7], [(1, 2, 3)]),
      "can still finish level at the top, but not first alone. "
        + "Fewest wins needed, {condition}: 0 of 0",
    ),
    (
      league_of([9, 7, 0], [(1, 2, 3)]),
      "can still finish first. Fewest wins needed, {condition}: 0 of 0",
    ),
    (
      league_of([0, 0], [(0, 1, 4)]),
      "can still finish first alone. "
        + "Fewest wins needed, {condition}: 3 of 4, or 2 of 4 to finish level",
    ),
    (
      league_of([8, 10, 3], [(0, 2, 2)]),
      "can still finish level at the top, but not first alone. "
        + "Fewest wins needed, {condition}: 2 of 2",
    ),
    (
      league_of([9, 8], [(0, 1, 1)]),
      "sure to finish at least level, and can still finish first alone. "
        + "Fewest wins needed to finish alone, {condition}: 1 of 1",
    ),
    (league_of([9, 9], []), "sure to finish level at the top, but not first alone"),
  )
  expect summary_of(league) == "T0: {gist}.\n"
}

test "a summary lists the proof's rivals in the order of the standings, with their exact average" {
  (league, gist) = each(
    (league_of([0, 1], []), "0 wins at best. T1 must finish with at least 1"),
    (league_of([1, 1200, 0], [(1, 2, 5)]), "1 win at best. T1 must finish with at least 1200"),
    (league_of([0, 0, 0], [(1, 2, 1)]), "0 wins at best. T1 and T2 must average at least 1/2"),
    (
      league_of([10, 8, 10, 9], [(1, 2, 2), (3, 1, 2)]),
      "10 wins at best. T1, T2 and T3 must average at least 10 1/3",
    ),
    (
      league_of([5, 5, 4, 0, 4, 5], [(1, 2, 1), (2, 4, 1), (4, 5, 1)]),
      "5 wins at best. T1, T2, T4 and T5 must average at least 5 1/4",
    ),
  )
  expect summary_of(league) == "T0: out of the race, with {gist}.\n"
}

// Parts of a name, and whether a reader could take each for the end of one.
table NamePart  | text: Str        | ends_a_name: Bool {
  plain         | "Hove"           | false
  lower         | "and"            | true
  upper         | "AND"            | true
  mixed         | "aNd"            | true
  with_joiner   | "a\u{200d}nd"    | true
  in_brackets   | "(and)"          | true
  with_hyphens  | "Rock-and-Roll"  | true
  comma         | "Kites,"         | true
  inner_comma   | "1,000"          | true
  word_start    | "Andover"        | false
  word_end      | "Highland"       | false
  soft_hyphen   | "Highl\u{ad}and" | false
  after_accent  | "Åand"           | false
  before_accent | "And\u{301}"     | false
  with_digit    | "And1"           | false
  ampersand     | "&"              | false
}

type Name = List<NamePart> where 1 <= it.size <= 3
type Names = List<Name> where 1 <= it.size <= 5

// Splits a list at each ", " and " and " that isn't in quotes, as a reader would.
fn read_list(list: Str) -> List<Text> {
  var marked = List<Text>()
  for i, piece in list.split('"').list() {
    marked.push(
      if i % 2 == 1 { copy piece } else { piece.replace(", ", "|").replace(" and ", "|") }
    )
  }

  marked.join("\"").split('|').map(item => copy item)
}

test "a summary's rivals can be told apart, and only those that need quotes have them" (
  rivals: Names,
) {
  // The rivals play in a chain, with one game too many for the club, so the proof needs them all.
  var wins = List.filled(rivals.size + 1, 0)
  wins[0] = 1
  wins[1] += 1
  wins[rivals.size] += 1
  chain = league_of(wins, List.filled_by(rivals.size - 1, i => (i + 1, i + 2, 1)))

  var teams = chain.teams, expected = List<Text>()
  teams[0].name = "Us, and Them"
  for i, parts in rivals {
    name = parts.map(part => part.text).join(" ")
    teams[i + 1].name = name
    expected.push(if parts.any(part => part.ends_a_name) { "\"{name}\"" } else { name })
  }

  league = League { teams, schedule: chain.schedule }
  summary = summary_of(league)
  expect summary == audit.retype("Us, and Them", report_on(league))

  start = "Us, and Them: out of the race, with 1 win at best. "
  list = summary.strip_prefix(start)?.cut_text(" must ").0 else panic("expected a list")
  if rivals.size == 1 { expect list == teams[1].name } else { expect read_list(list) == expected }
}

test "in a full-sized league, the summary is one line that's taken from the report" (seed: u32) {
  league = tight_league(seed)
  summary = summary_of(league)
  expect summary == audit.retype("T0", report_on(league))
  expect summary.lines().size == 1
}

fn trip_report_on(league: League, club: TeamId, opponent: TeamId) -> Text? {
  trip = try Trip.of(league, club, opponent)
  describe_trip(league, trip, trip.stakes(league))
}

fn expect_true_trip_reports(league: League, club: TeamId) {
  for opponent in 0..league.teams.size {
    report = trip_report_on(league, club, opponent) else continue
    expect audit.read_back_trip(league, club, opponent, report)
      == model.window(league, club, opponent)
    expect (report.contains("finishes first alone:") and report.contains("finishes below the top:"))
      == model.can_be_all_or_nothing(league, club, opponent)
  }
}

test "every line of a trip's report is true" (race: SmallRace) {
  expect_true_trip_reports(race.league(), race.club())
}

test "every line about a trip is true in each league of three with up to three games a pair" {
  set_time_limit(120s)
  for league in leagues_of_three() { expect_true_trip_reports(league, club: 1) }
}

// The club is seldom safe in a tight league, so it gets a head start of up to what makes it so.
test "a trip in a full-sized league adds up, and a club that's out gets its usual proof" (
  seed: u32,
  head_start: Few,
) {
  tight = tight_league(seed)
  to_be_sure = max(tight.best_of_rivals(0) + 1 - tight.teams[0].wins, 0)
  var teams = tight.teams
  teams[0].wins += [0, 0, 1, to_be_sure / 2, to_be_sure][head_start]
  league = League { teams, schedule: tight.schedule }

  (_, why_out) = report_on(league).cut_text("Why the club is out:")
  for opponent in 0..min(teams.size, 6) {
    report = trip_report_on(league, 0, opponent) else continue
    _ = audit.read_back_trip(league, 0, opponent, report)
    expect report.cut_text("Why the club is out:").1 == why_out
  }
}
