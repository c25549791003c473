// A slow, obvious answer, which tries every set of results and calls none of the program's code.
import ./league { League }

// The further wins that it takes to make each finish possible, or to make it certain. It's none if
// no number is enough.
pub data WinsNeeded { at_least_level: Int?, alone: Int? }

// The fewest further wins with which some set of results gives each finish.
pub fn fewest_wins(league: League, club: Size) -> WinsNeeded {
  var level = List<Int>(), alone = List<Int>()
  for totals in final_tables(league) {
    new_wins = totals[club] - league.teams[club].wins
    if totals.all(total => total <= totals[club]) { level.push(new_wins) }
    if totals.count(total => total >= totals[club]) == 1 { alone.push(new_wins) }
  }

  WinsNeeded { at_least_level: level.min(), alone: alone.min() }
}

// The fewest further wins with which no set of results misses each finish.
pub fn certain_wins(league: League, club: Size) -> WinsNeeded {
  var counts = List<Int>(), misses_level = Set<Int>(), misses_alone = Set<Int>()
  for totals in final_tables(league) {
    new_wins = totals[club] - league.teams[club].wins
    counts.push(new_wins)
    if totals.any(total => total > totals[club]) { misses_level.add(new_wins) }
    if totals.count(total => total >= totals[club]) > 1 { misses_alone.add(new_wins) }
  }

  WinsNeeded {
    at_least_level: counts.filter(wins => not misses_level.has(wins)).min(),
    alone: counts.filter(wins => not misses_alone.has(wins)).min(),
  }
}

// The fewest and the most wins in the club's other games with which the trip's game can matter.
pub data Window { fewest: Int, most: Int }

// It's none if the game can't matter.
pub fn window(league: League, club: Size, opponent: Size) -> Window? {
  counts = endings(league, club, opponent)
    .filter(ending => ending.if_won != ending.if_lost)
    .map(ending => ending.other_wins)
  Window { fewest: try counts.min(), most: try counts.max() }
}

pub fn can_be_all_or_nothing(league: League, club: Size, opponent: Size) -> Bool {
  endings(league, club, opponent)
    .any(ending => ending.if_won == "first alone" and ending.if_lost == "below the top")
}

data Ending { other_wins: Int, if_won: Text, if_lost: Text }

fn endings(league: League, club: Size, opponent: Size) -> List<Ending> {
  others = without_trip(league, club, opponent) else panic("no game is left")
  final_tables(others).map(totals => Ending {
    other_wins: totals[club] - league.teams[club].wins,
    if_won: finish(with_win(totals, club), club),
    if_lost: finish(with_win(totals, opponent), club),
  })
}

// The league with only the other games, or none if the two have no game left.
pub fn without_trip(league: League, club: Size, opponent: Size) -> League? {
  var schedule = league.schedule
  for i, series in reverse league.schedule {
    if series.games > 0 and [series.home, series.away].sorted() == [club, opponent].sorted() {
      schedule[i].games -= 1
      return League { teams: league.teams, schedule }
    }
  }

  none
}

pub fn with_win(totals: [Int], winner: Size) -> List<Int> {
  List.filled_by(totals.size, team => if team == winner { totals[team] + 1 } else { totals[team] })
}

pub fn finish(totals: [Int], club: Size) -> Str {
  if totals.max() != totals[club] { return "below the top" }
  if totals.count(total => total == totals[club]) == 1 { "first alone" } else { "level at the top" }
}

fn final_tables(league: League) -> List<List<Int>> {
  var tables: List<List<Int>> = [league.teams.map(team => Int(team.wins))]
  for series in league.schedule {
    var next = List<List<Int>>()
    for before in tables {
      for home_wins in 0..=Int(series.games) {
        var after = before
        after[series.home] += home_wins
        after[series.away] += series.games - home_wins
        next.push(after)
      }
    }

    tables = next
  }

  tables
}
