// Puts a verdict into words. Each kind of report has its own part, and this file has what they
// share.
//
// A team's name may be singular or plural, so it's never the subject of a verb that would show
// which.
part report/ordinary, report/trip, report/brief, report/proof

import unicode
import ./average { Average }
import ./certainty { certain_wins, is_certain, is_sure, results_exist }
import ./characters
import ./league { Goal, League, Series, TeamId }
import ./rivals { Group, outpacing_is_enough }
import ./scenario { Finish, Scenario, Score }
import ./trip { Stakes, Trip }
import ./verdict { Plan, Verdict, is_fewest, is_possible, proves_impossible }

// The fewest wins are never given without this, since alone they'd read as a guarantee.
const with_help = "if the other results go the club's way"

// What the ordinary report and the brief line both begin with. `answer` is the report's first line,
// after the club's name.
type Outlook { answer: Text, certain_alone: Size?, certain_level: Size? }

fn Outlook.of(league: League, club: TeamId, verdict: Verdict) -> Outlook {
  require club < league.teams.size
  proved require verdict.is_right(league, club)
  claim result.answer == true_answer(league, club)
  claim is_certain(result.certain_alone, league, club, :alone)
  claim is_certain(result.certain_level, league, club, :at_least_level)
  claim result.is_sure_alone() == is_sure(league, club, :alone)
  claim result.is_sure_level() == is_sure(league, club, :at_least_level)

  certain_alone = certain_wins(league, club, :alone)
  certain_level = certain_wins(league, club, :at_least_level)
  answer = short_answer(verdict, certain_alone == 0, certain_level == 0)

  // Otherwise a club could be both sure of a finish and out of the race.
  proof results_exist(league)

  Outlook { answer, certain_alone, certain_level }
}

fn Outlook.is_sure_alone(self) -> Bool { @certain_alone == 0 }

fn Outlook.is_sure_level(self) -> Bool { @certain_level == 0 }

fn short_answer(verdict: Verdict, is_sure_alone: Bool, is_sure_level: Bool) -> Str {
  match verdict {
    :out(_) => "out of the race, and can't even finish level at the top"
    :level_at_best(_, _) if is_sure_level => "sure to finish level at the top, but not first alone"
    :level_at_best(_, _) => "can still finish level at the top, but not first alone"
    :alone(_, _) if is_sure_alone => "sure to finish first alone"
    :alone(_, _) if is_sure_level =>
      "sure to finish at least level, and can still finish first alone"
    :alone(_, _) => "can still finish first alone"
  }
}

// What the first line has to say, going by every set of results and not by the verdict.
spec fn true_answer(league: League, club: TeamId) -> Str {
  if is_sure(league, club, :alone) {
    "sure to finish first alone"
  } else if is_sure(league, club, :at_least_level) and is_possible(league, club, :alone) {
    "sure to finish at least level, and can still finish first alone"
  } else if is_sure(league, club, :at_least_level) {
    "sure to finish level at the top, but not first alone"
  } else if is_possible(league, club, :alone) {
    "can still finish first alone"
  } else if is_possible(league, club, :at_least_level) {
    "can still finish level at the top, but not first alone"
  } else {
    "out of the race, and can't even finish level at the top"
  }
}

type Report { league: read League, club: TeamId }

fn Report.name(self, team: TeamId) -> Str { @league.teams[team].name }

fn Report.needed(self, wins: Size?) -> Text {
  if wins is some(count) { "{count} of {@league.games_left(@club)}" } else { "no number is enough" }
}

fn Report.results(self, scenario: Scenario, if_none: Str) -> Text {
  if @league.schedule.all(series => series.games == 0) { return "  {if_none}\n" }

  var rows: List<List<Text>> = [["Games", "Won by"]]
  for i, series in @league.schedule {
    if series.games == 0 { continue }
    rows.push([
      "{@name(series.home)} vs {@name(series.away)}",
      @winners(series, scenario.scores[i]),
    ])
  }

  indented_table(rows, [])
}

fn Report.winners(self, series: Series, score: Score) -> Text {
  [(series.home, score.home_wins), (series.away, score.away_wins)]
    .filter(((_, wins)) => wins > 0)
    .map(((team, wins)) => "{@name(team)} ({wins})")
    .join(", ")
}

// Teams with equal wins share a place, which is marked with "=".
fn Report.final_table(self, scenario: Scenario) -> Text {
  totals = scenario.totals(@league)
  ranking = List.filled_by(totals.size, team => team).sorted_by(team => -totals[team])
  var rows: List<List<Text>> = [["Place", "Team", "Wins"]], place = 1
  for level_teams in ranking.chunks_by(team => totals[team]) {
    mark = if level_teams.size > 1 { "=" } else { "" }
    for team in level_teams { rows.push(["{place}{mark}", @name(team), "{totals[team]}"]) }
    place += level_teams.size
  }

  indented_table(rows, [:left, :left, :right])
}

// Unlike `with_noun`, this writes the number without commas, as the tables do.
fn counted(count: Int, noun: Str) -> Text {
  if count == 1 { "1 {noun}" } else { "{count} {noun}s" }
}

fn indented_table(rows: [List<Text>], alignments: [unicode.Align]) -> Text {
  unicode.format_table(rows, alignments).lines().map(line => "  {line}\n").join("")
}
