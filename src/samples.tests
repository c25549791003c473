// Leagues that several modules' tests use.
import random
import ./league { League, Series, Team }

// The teams are named T0, T1 and so on, and each series is (home, away, games).
pub fn league_of(wins: [Int], schedule: [(Int, Int, Int)]) -> League {
  League {
    teams: List.filled_by(wins.size, i => Team { name: "T{i}", wins: u32(wins[i]) }),
    schedule: schedule.map(((home, away, games)) => Series { home, away, games: u32(games) }),
  }
}

// Every league of three, with up to two wins each and up to three games for each pair.
pub fn leagues_of_three() -> List<League> {
  every_league(3, pairs: [(0, 1), (1, 2), (2, 0)], most_games: 3, extra: [])
}

// Every league of four, with up to two wins each and up to one game for each pair. Each one's
// schedule ends with the `extra` series.
pub fn leagues_of_four(extra: [(Int, Int, Int)] = []) -> List<League> {
  every_league(4, pairs: [(0, 1), (2, 0), (0, 3), (1, 2), (3, 1), (2, 3)], most_games: 1, extra)
}

fn every_league(
  team_count: Size,
  pairs: [(Int, Int)],
  most_games: Size,
  extra: [(Int, Int, Int)],
) -> List<League> {
  var leagues = List<League>()
  for wins in every_list(team_count, most: 2) {
    for games in every_list(pairs.size, most: most_games) {
      schedule = List.filled_by(pairs.size, i => (pairs[i].0, pairs[i].1, games[i]))
      leagues.push(league_of(wins, schedule + extra))
    }
  }

  leagues
}

// Every list of that many numbers from 0 to `most`.
fn every_list(size: Size, most: Size) -> List<List<Int>> {
  base = most + 1
  List.filled_by(base.pow(size), digits => List.filled_by(size, i => digits / base.pow(i) % base))
}

expect every_list(2, most: 1) == [[0, 0], [1, 0], [0, 1], [1, 1]]
expect leagues_of_three().size == 27 * 64 and leagues_of_four().size == 81 * 64

pub type Few = Int where 0 <= it <= 4

// A close race of up to five teams, which is small enough to try every set of results.
pub data SmallRace {
  club_wins: Few,
  rival_wins: List<Few>,
  club_at: Few,
  series: List<(Few, Few, Few)>,
} where rival_wins.size <= 4, series.size <= 5

pub fn SmallRace.club(self) -> Size { @club_at % (@rival_wins.size + 1) }

pub fn SmallRace.league(self) -> League {
  var wins = @rival_wins.map(count => Int(count)), schedule = List<(Int, Int, Int)>()
  wins.insert(@club(), @club_wins)
  if wins.size > 1 {
    for (first, step, games) in @series {
      schedule.push((first % wins.size, (first + 1 + step % (wins.size - 1)) % wins.size, games))
    }
  }

  league_of(wins, schedule)
}

// A close race of up to 30 teams, which is too large to try every set of results. Its standings are
// worked back from a season that ends nearly level, and in which T0 wins most of its games or all.
pub fn tight_league(seed: u32) -> League {
  var rng = random.new(seed)
  team_count = 2 + rng.below(29)
  longest_series = [1, 4, 40_000_000][rng.below(3)]  // 99 of the longest nearly fill 32 bits.
  is_unbeaten = rng.below(3) > 0

  var wins = List.filled(team_count, 100 * longest_series), schedule = List<(Int, Int, Int)>()
  for _ in 0..rng.below(100) {
    home = rng.below(team_count)
    away = (home + 1 + rng.below(team_count - 1)) % team_count
    games = rng.below(longest_series + 1)
    var home_wins = rng.below(games + 1)
    if is_unbeaten and home == 0 { home_wins = games }
    if is_unbeaten and away == 0 { home_wins = 0 }

    wins[home] -= home_wins
    wins[away] -= games - home_wins
    schedule.push((home, away, games))
  }

  wins[rng.below(team_count)] += 1
  wins[rng.below(team_count)] -= rng.below(2)
  league_of(wins, schedule)
}
