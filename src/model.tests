// A slow, obvious answer, which tries every set of results and calls none of the program's code.
import ./league { League }

// The fewest further wins for each finish, or none if it can't happen.
pub data Fewest { at_least_level: Int?, alone: Int? }

pub fn fewest_wins(league: League, club: Size) -> Fewest {
  var level = List<Int>(), alone = List<Int>()
  for totals in final_tables(league) {
    new_wins = totals[club] - league.teams[club].wins
    if totals.all(total => total <= totals[club]) { level.push(new_wins) }
    if totals.count(total => total >= totals[club]) == 1 { alone.push(new_wins) }
  }

  Fewest { at_least_level: level.min(), alone: alone.min() }
}

// The fewest further wins with which no set of results misses each finish.
pub fn certain_wins(league: League, club: Size) -> Fewest {
  var counts = List<Int>(), misses_level = Set<Int>(), misses_alone = Set<Int>()
  for totals in final_tables(league) {
    new_wins = totals[club] - league.teams[club].wins
    counts.push(new_wins)
    if totals.any(total => total > totals[club]) { misses_level.add(new_wins) }
    if totals.count(total => total >= totals[club]) > 1 { misses_alone.add(new_wins) }
  }

  Fewest {
    at_least_level: counts.filter(wins => not misses_level.has(wins)).min(),
    alone: counts.filter(wins => not misses_alone.has(wins)).min(),
  }
}

fn final_tables(league: League) -> List<List<Int>> {
  var tables: List<List<Int>> = [league.teams.map(team => Int(team.wins))]
  for series in league.schedule {
    var next = List<List<Int>>()
    for before in tables {
      for home_wins in 0..=Int(series.games) {
        var after = before
        after[series.home] += home_wins
        after[series.away] += series.games - home_wins
        next.push(after)
      }
    }

    tables = next
  }

  tables
}
