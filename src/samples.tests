// Leagues that several modules' tests use.
import ./league { League, Series, Team }

// The teams are named T0, T1 and so on, and each series is (home, away, games).
pub fn league_of(wins: [Int], schedule: [(Int, Int, Int)]) -> League {
  League {
    teams: List.filled_by(wins.size, i => Team { name: "T{i}", wins: u32(wins[i]) }),
    schedule: schedule.map(((home, away, games)) => Series { home, away, games: u32(games) }),
  }
}
