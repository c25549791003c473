// Puts a verdict into words. A team's name may be singular or plural, so it's never the subject of
// a verb that would show which.
import unicode
import ./average { Average }
import ./certainty { certain_wins, is_certain, is_sure, results_exist }
import ./characters
import ./league { Goal, League, Series, TeamId }
import ./rivals { Group, outpacing_is_enough }
import ./scenario { Finish, Scenario, Score }
import ./trip { Stakes, Trip }
import ./verdict { Plan, Verdict, is_fewest, is_possible, proves_impossible }

// The fewest wins are never given without this, since alone they'd read as a guarantee.
const with_help = "if the other results go the club's way"

pub fn describe(league: League, club: TeamId, verdict: Verdict) -> Text {
  require club < league.teams.size
  proved require verdict.is_right(league, club)
  claim result.starts_with("{league.teams[club].name}: {true_answer(league, club)}.\n")

  report = Report { league, club }
  certain_alone = certain_wins(league, club, :alone)
  certain_level = certain_wins(league, club, :at_least_level)
  answer = short_answer(verdict, certain_alone == 0, certain_level == 0)

  // Otherwise a club could be both sure of a finish and out of the race.
  proof results_exist(league)
  prove answer == true_answer(league, club)

  headline = report.headline(answer)
  sections: List<Text> = match verdict {
    :out(rivals) => [
      headline,
      report.fewest_wins(alone: none, at_least_level: none),
      report.proof_against(:at_least_level, rivals),
    ]
    :level_at_best(tie, rivals) => [
      headline,
      report.fewest_wins(alone: none, at_least_level: tie.wins),
      report.wins_for_certain(certain_alone, certain_level),
      report.scenario("level at the top", tie),
      report.proof_against(:alone, rivals),
    ]
    :alone(plan, some(tie)) => [
      headline,
      report.fewest_wins(alone: plan.wins, at_least_level: tie.wins),
      report.wins_for_certain(certain_alone, certain_level),
      report.scenario("first alone", plan),
      report.scenario("level at the top", tie),
    ]
    :alone(plan, none) => [
      headline,
      report.fewest_wins(alone: plan.wins, at_least_level: plan.wins),
      report.wins_for_certain(certain_alone, certain_level),
      report.scenario("first alone", plan),
    ]
  }

  sections.join("\n")
}

fn short_answer(verdict: Verdict, is_sure_alone: Bool, is_sure_level: Bool) -> Str {
  match verdict {
    :out(_) => "out of the race, and can't even finish level at the top"
    :level_at_best(_, _) if is_sure_level => "sure to finish level at the top, but not first alone"
    :level_at_best(_, _) => "can still finish level at the top, but not first alone"
    :alone(_, _) if is_sure_alone => "sure to finish first alone"
    :alone(_, _) if is_sure_level =>
      "sure to finish at least level, and can still finish first alone"
    :alone(_, _) => "can still finish first alone"
  }
}

// What the first line has to say, going by every set of results and not by the verdict.
spec fn true_answer(league: League, club: TeamId) -> Str {
  if is_sure(league, club, :alone) {
    "sure to finish first alone"
  } else if is_sure(league, club, :at_least_level) and is_possible(league, club, :alone) {
    "sure to finish at least level, and can still finish first alone"
  } else if is_sure(league, club, :at_least_level) {
    "sure to finish level at the top, but not first alone"
  } else if is_possible(league, club, :alone) {
    "can still finish first alone"
  } else if is_possible(league, club, :at_least_level) {
    "can still finish level at the top, but not first alone"
  } else {
    "out of the race, and can't even finish level at the top"
  }
}

// The gist of the report, in one line. It says a plain "first" only where it makes no difference
// whether a tie counts as that.
pub fn summarize(league: League, club: TeamId, verdict: Verdict) -> Text {
  require club < league.teams.size
  proved require verdict.is_right(league, club)

  spec name = league.teams[club].name
  claim every level: Size, alone: Size? {
    if is_fewest(level, league, club, :at_least_level) and is_fewest(alone, league, club, :alone) {
      result == "{name}: {true_gist(league, club, level, alone)}.\n"
    }
  }

  spec best = league.wins_of(club) + league.games_to_play(club)
  claim if not is_possible(league, club, :at_least_level) {
    result.starts_with(
      "{name}: out of the race, with {best} {if best == 1 { "win" } else { "wins" }} at best. "
    )
  }

  report = Report { league, club }
  is_sure_alone = certain_wins(league, club, :alone) == 0
  is_sure_level = certain_wins(league, club, :at_least_level) == 0
  answer = short_answer(verdict, is_sure_alone, is_sure_level)
  proof results_exist(league)
  prove answer == true_answer(league, club)

  gist: Text = match verdict {
    :out(rivals) => "out of the race, with {counted(league.best_total(club), "win")} at best. "
      + report.why_out(rivals)
    :level_at_best(_, _) if is_sure_level => answer
    :level_at_best(tie, _) => "{answer}. Fewest wins needed, {with_help}: {report.needed(tie.wins)}"
    :alone(_, _) if is_sure_alone => "sure to finish first"
    :alone(plan, _) if is_sure_level =>
      "{answer}. Fewest wins needed to finish alone, {with_help}: {report.needed(plan.wins)}"
    :alone(plan, some(tie)) =>
      "{answer}. Fewest wins needed, {with_help}: {report.needed(plan.wins)}, "
        + "or {report.needed(tie.wins)} to finish level"
    :alone(plan, none) =>
      "can still finish first. Fewest wins needed, {with_help}: {report.needed(plan.wins)}"
  }

  "{report.name(club)}: {gist}.\n"
}

// What a club that's still in the race has to be told, given the fewest wins for each finish.
spec fn true_gist(league: League, club: TeamId, level: Int, alone: Size?) -> Str {
  answer = true_answer(league, club)
  games = league.games_to_play(club)
  is_sure_level = is_sure(league, club, :at_least_level)
  condition = "if the other results go the club's way"
  match alone {
    none if is_sure_level => answer
    none => "{answer}. Fewest wins needed, {condition}: {level} of {games}"
    some(_) if is_sure(league, club, :alone) => "sure to finish first"
    some(wins) if is_sure_level =>
      "{answer}. Fewest wins needed to finish alone, {condition}: {wins} of {games}"
    some(wins) if wins == level =>
      "can still finish first. Fewest wins needed, {condition}: {wins} of {games}"
    some(wins) => "{answer}. Fewest wins needed, {condition}: {wins} of {games}, "
      + "or {level} of {games} to finish level"
  }
}

pub fn describe_trip(league: League, trip: Trip, stakes: Stakes) -> Text {
  proved require trip.is_in(league), stakes.is_right(league, trip)
  claim result.starts_with(
    "{league.teams[trip.club].name}: the game against {league.teams[trip.opponent].name} "
      + if trip.can_matter() { "can still matter.\n" } else { "can't matter.\n" }
  )

  report = Report { league, club: trip.club }
  headline = summarize_trip(league, trip, stakes)
  sections: List<Text> = match stakes {
    :matters(fewest, most, example) => {
      won = Report { league: trip.won, club: trip.club }
      lost = Report { league: trip.lost, club: trip.club }
      [
        headline,
        won.wins_that_matter(fewest, most),
        "One way for it to matter:\n{won.results(example, if_none: "No other games are left.")}",
        won.ending("wins", example),
        lost.ending("loses", example),
      ]
    }
    :out(rivals) => [headline, report.proof_against(:at_least_level, rivals)]
    :already_first => [headline, report.proof_of_first_place()]
  }

  sections.join("\n")
}

// The first line of the trip's report.
pub fn summarize_trip(league: League, trip: Trip, stakes: Stakes) -> Text {
  proved require trip.is_in(league), stakes.is_right(league, trip)
  claim result
    == "{league.teams[trip.club].name}: the game against {league.teams[trip.opponent].name} "
      + if trip.can_matter() { "can still matter.\n" } else { "can't matter.\n" }

  answer = if stakes is :matters(_, _, _) { "can still matter" } else { "can't matter" }
  "{league.teams[trip.club].name}: the game against {league.teams[trip.opponent].name} {answer}.\n"
}

type Report { league: read League, club: TeamId }

fn Report.name(self, team: TeamId) -> Str { @league.teams[team].name }

fn Report.headline(self, answer: Str) -> Text {
  wins = counted(@league.teams[@club].wins, "win")
  games = counted(@league.games_left(@club), "game")
  "{@name(@club)}: {answer}.\n"
    + "With {wins} and {games} left, the club's best total is {@league.best_total(@club)}.\n"
}

fn Report.fewest_wins(self, alone: Size?, at_least_level: Size?) -> Text {
  proved require is_fewest(alone, @league, @club, :alone)
  proved require is_fewest(at_least_level, @league, @club, :at_least_level)

  "Fewest wins needed, {with_help}:\n" + @wins_table(alone, at_least_level)
}

fn Report.wins_for_certain(self, alone: Size?, at_least_level: Size?) -> Text {
  proved require is_certain(alone, @league, @club, :alone)
  proved require is_certain(at_least_level, @league, @club, :at_least_level)

  "Wins that make it certain, whatever the other results:\n" + @wins_table(alone, at_least_level)
}

fn Report.wins_table(self, alone: Size?, at_least_level: Size?) -> Text {
  indented_table(
    [
      ["To finish first alone", @needed(alone)],
      ["To finish at least level", @needed(at_least_level)],
    ],
    [],
  )
}

fn Report.needed(self, wins: Size?) -> Text {
  if wins is some(count) { "{count} of {@league.games_left(@club)}" } else { "no number is enough" }
}

fn Report.scenario(self, finish: Str, plan: Plan) -> Text {
  proved require (finish == "first alone" and plan.is_cheapest(@league, @club, :alone))
    or (finish == "level at the top" and plan.is_cheapest_tie(@league, @club))

  "One way to finish {finish}, with {counted(plan.wins, "more win")}:\n"
    + "{@results(plan.scenario, if_none: "No games are left.")}\n{@final_table(plan.scenario)}"
}

fn Report.wins_that_matter(self, fewest: Size, most: Size) -> Text {
  "Wins in the club's other games with which it can matter:\n"
    + indented_table([["Fewest", @needed(fewest)], ["Most", @needed(most)]], [])
}

fn Report.ending(self, outcome: Str, others: Scenario) -> Text {
  finish = finish_in_words(others.finish(@league, @club))
  "If the club {outcome}, it finishes {finish}:\n{@final_table(others)}"
}

table finish_in_words(finish: Finish) -> Str {
  :first_alone  => "first alone"
  :level_at_top => "level at the top"
  :below_top    => "below the top"
}

fn Report.results(self, scenario: Scenario, if_none: Str) -> Text {
  if @league.schedule.all(series => series.games == 0) { return "  {if_none}\n" }

  var rows: List<List<Text>> = [["Games", "Won by"]]
  for i, series in @league.schedule {
    if series.games == 0 { continue }
    rows.push([
      "{@name(series.home)} vs {@name(series.away)}",
      @winners(series, scenario.scores[i]),
    ])
  }

  indented_table(rows, [])
}

fn Report.winners(self, series: Series, score: Score) -> Text {
  [(series.home, score.home_wins), (series.away, score.away_wins)]
    .filter(((_, wins)) => wins > 0)
    .map(((team, wins)) => "{@name(team)} ({wins})")
    .join(", ")
}

// Teams with equal wins share a place, which is marked with "=".
fn Report.final_table(self, scenario: Scenario) -> Text {
  totals = scenario.totals(@league)
  ranking = List.filled_by(totals.size, team => team).sorted_by(team => -totals[team])
  var rows: List<List<Text>> = [["Place", "Team", "Wins"]], place = 1
  for level_teams in ranking.chunks_by(team => totals[team]) {
    mark = if level_teams.size > 1 { "=" } else { "" }
    for team in level_teams { rows.push(["{place}{mark}", @name(team), "{totals[team]}"]) }
    place += level_teams.size
  }

  indented_table(rows, [:left, :left, :right])
}

fn Report.proof_of_first_place(self) -> Text {
  proved require @league.keeps_rivals_below(@league.wins_of(@club), @club)

  "Why the club is sure to finish first alone:\n"
    + "  The club already has {counted(@league.teams[@club].wins, "win")}, "
    + "and no rival's best total is more than {@league.best_of_rivals(@club)}.\n"
}

fn Report.proof_against(self, goal: Goal, rivals: Group) -> Text {
  require @club < @league.teams.size
  proved require proves_impossible(rivals, @league, @club, goal)
  proved require goal == :at_least_level or is_possible(@league, @club, :at_least_level)

  // While a tie is possible, the average can only match the club's best total.
  proof outpacing_is_enough(rivals, @league, @club, :at_least_level)

  (title, comparison) = match goal {
    :at_least_level => ("Why the club is out", "beats")
    :alone => ("Why the club can't finish first alone", "matches")
  }

  members = rivals.members()
  total = rivals.wins(@league) + rivals.shared_games(@league)
  average = Average.of(total, members.size)
  conclusion = @conclusion(rivals, average.rounded_up(), comparison)
  if members is [leader] {
    return "{title}:\n  One rival, {@name(leader)}, already has {conclusion}"
  }

  "{title}:\n{indented_table(@sum_rows(rivals, total), [:left, :right])}\n"
    + "  These {members.size} rivals must average at least {division(total, members.size, average)}.\n"
    + "  So one of them reaches {conclusion}"
}

fn Report.why_out(self, rivals: Group) -> Text {
  require @club < @league.teams.size
  proved require proves_impossible(rivals, @league, @club, :at_least_level)

  spec members = rivals.members_below(@league.teams.size)
  spec total = members.sum(team => @league.wins_of(team)) + rivals.games_among(@league)
  claim if members is [leader] {
    result == "{@league.teams[leader].name} must finish with at least {@league.wins_of(leader)}"
  } else {
    result.ends_with(" must average at least {Average.of(total, members.size).text()}")
  }

  names = rivals.members().map(team => @league.teams[team].name)
  if names is [leader] {
    return "{leader} must finish with at least {rivals.wins(@league)}"
  }

  average = Average.of(rivals.wins(@league) + rivals.shared_games(@league), names.size)
  listed = names.map(name => name_in_list(name))
  last = listed.size - 1
  "{listed[..last].join(", ")} and {listed[last]} must average at least {average.text()}"
}

// Without quotes, a name that has a comma or the word "and" would read as two.
fn name_in_list(name: Str) -> Text {
  shown = characters.visible(name)
  words =
    unicode.split_where(shown, char => char.is_space() or unicode.is_punctuation_or_symbol(char))
  if name.has(',') or words.any(word => word.equals_no_case_ascii("and")) {
    "\"{name}\""
  } else {
    name
  }
}

fn Report.sum_rows(self, rivals: Group, total: Int) -> List<List<Text>> {
  require rivals.is_member.size == @league.teams.size

  spec members = rivals.members_below(@league.teams.size)
  spec games = rivals.games_among(@league)
  proved require total == members.sum(team => @league.wins_of(team)) + games
  claim result.size == members.size + 2
  claim every i, team in members {
    result[i] == ["Wins so far for {@league.teams[team].name}", "{@league.wins_of(team)}"]
  }

  claim result[members.size][1] == "{games}", result[members.size + 1][1] == "{total}"

  var rows = List<List<Text>>()
  for team in rivals.members() {
    rows.push(["Wins so far for {@name(team)}", "{@league.teams[team].wins}"])
  }

  rows.push(["Games left among them", "{rivals.shared_games(@league)}"])
  rows.push(["Their total, at least", "{total}"])
  rows
}

fn Report.conclusion(self, rivals: Group, wins: Int, comparison: Str) -> Text {
  spec members = rivals.members_below(@league.teams.size)
  spec total = members.sum(team => @league.wins_of(team)) + rivals.games_among(@league)
  proved require (wins - 1) * members.size < total <= wins * members.size

  spec best = @league.wins_of(@club) + @league.games_to_play(@club)
  proved require (comparison == "beats" and wins > best)
    or (comparison == "matches" and wins == best)

  "{counted(wins, "win")}, which {comparison} the club's best total of {@league.best_total(@club)}.\n"
}

fn division(total: Size, count: Size, average: Average) -> Text {
  proved require average.count == count, average.whole * count + average.remainder == total

  "{total} / {count} = {average.text()}"
}

// Unlike `with_noun`, this writes the number without commas, as the tables do.
fn counted(count: Int, noun: Str) -> Text {
  if count == 1 { "1 {noun}" } else { "{count} {noun}s" }
}

fn indented_table(rows: [List<Text>], alignments: [unicode.Align]) -> Text {
  unicode.format_table(rows, alignments).lines().map(line => "  {line}\n").join("")
}
