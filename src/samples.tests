// Leagues that several modules' tests use.
import ./league { League, Series, Team }

// The teams are named T0, T1 and so on, and each series is (home, away, games).
pub fn league_of(wins: [Int], schedule: [(Int, Int, Int)]) -> League {
  League {
    teams: List.filled_by(wins.size, i => Team { name: "T{i}", wins: u32(wins[i]) }),
    schedule: schedule.map(((home, away, games)) => Series { home, away, games: u32(games) }),
  }
}

pub type Few = Int where 0 <= it <= 4

// A close race of up to five teams, which is small enough to try every set of results.
pub data SmallRace {
  club_wins: Few,
  rival_wins: List<Few>,
  club_at: Few,
  series: List<(Few, Few, Few)>,
} where rival_wins.size <= 4, series.size <= 5

pub fn SmallRace.club(self) -> Size { @club_at % (@rival_wins.size + 1) }

pub fn SmallRace.league(self) -> League {
  var wins = @rival_wins.map(count => Int(count)), schedule = List<(Int, Int, Int)>()
  wins.insert(@club(), @club_wins)
  if wins.size > 1 {
    for (first, step, games) in @series {
      schedule.push((first % wins.size, (first + 1 + step % (wins.size - 1)) % wins.size, games))
    }
  }

  league_of(wins, schedule)
}
