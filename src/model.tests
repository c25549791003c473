// A slow, obvious answer, which tries every set of results and calls none of the program's code.
import ./league { League }

// The fewest further wins for each finish, or none if it can't happen.
pub data Fewest { at_least_level: Int?, alone: Int? }

pub fn fewest_wins(league: League, club: Size) -> Fewest {
  var level = List<Int>(), alone = List<Int>()
  for totals in final_tables(league) {
    new_wins = totals[club] - league.teams[club].wins
    if totals.all(total => total <= totals[club]) { level.push(new_wins) }
    if totals.count(total => total >= totals[club]) == 1 { alone.push(new_wins) }
  }

  Fewest { at_least_level: level.min(), alone: alone.min() }
}

fn final_tables(league: League) -> List<List<Int>> {
  var tables: List<List<Int>> = [league.teams.map(team => Int(team.wins))]
  for series in league.schedule {
    var next = List<List<Int>>()
    for before in tables {
      for home_wins in 0..=Int(series.games) {
        var after = before
        after[series.home] += home_wins
        after[series.away] += series.games - home_wins
        next.push(after)
      }
    }

    tables = next
  }

  tables
}
