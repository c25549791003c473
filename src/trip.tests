import ./league { max_games }
import ./model { Window }
import ./samples { SmallRace, league_of }

test "the game comes from the pair's last series that has any left, home or away" {
  league = league_of([5, 6, 7], [(0, 1, 2), (1, 0, 3), (0, 2, 1), (0, 1, 0)])
  others = [(0, 1, 2), (1, 0, 2), (0, 2, 1), (0, 1, 0)]
  expect Trip.of(league, 0, 1) == Trip {
    club: 0,
    opponent: 1,
    won: league_of([6, 6, 7], others),
    lost: league_of([5, 7, 7], others),
  }
}

test "there's no trip without a game left between the two" {
  league = league_of([5, 6, 7, 8], [(0, 1, 0), (1, 2, 1), (0, 3, 1)])
  expect Trip.of(league, 0, opponent: each(0, 1, 2)) is none
}

test "the game can take a team past the most wins that a file can give it" {
  expect Trip.of(league_of([max_games, max_games], [(0, 1, 1)]), 0, 1) is some(trip)
    and trip.won.teams[0].wins == max_games + 1
    and trip.lost.teams[1].wins == max_games + 1
}

fn window(league: League, club: TeamId, opponent: TeamId) -> Window? {
  trip = Trip.of(league, club, opponent) else panic("no game is left")
  if trip.stakes(league) is :matters(fewest, most, _) { Window { fewest, most } } else { none }
}

test "agrees with trying every set of results" (race: SmallRace) {
  (league, club) = (race.league(), race.club())
  for opponent in 0..league.teams.size {
    has_game = model.without_trip(league, club, opponent) is not none
    expect (Trip.of(league, club, opponent) is not none) == has_game
    if has_game {
      expect window(league, club, opponent) == model.window(league, club, opponent)
    }
  }
}

test "the difference between level and alone is enough to matter" {
  expect window(league_of([9, 7, 9], [(0, 1, 1)]), 0, 1) == Window { fewest: 0, most: 0 }
}

test "what the game means for other teams doesn't count" {
  expect window(league_of([9, 6, 7], [(0, 1, 1), (1, 2, 1)]), 0, 1) is none
  expect window(league_of([0, 7, 7], [(0, 1, 1)]), 0, 1) is none
}

test "the game stops mattering with too few other wins, and with too many" {
  expect window(league_of([5, 0, 9], [(0, 1, 9)]), 0, 1) == Window { fewest: 3, most: 4 }
}

test "the largest numbers are exact" {
  expect window(league_of([max_games, max_games], [(0, 1, max_games)]), 0, 1)
    == Window { fewest: 2_147_483_647, most: 2_147_483_647 }
}
