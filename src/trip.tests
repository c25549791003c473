import ./league { max_games }
import ./model { Window }
import ./samples { SmallRace, league_of, leagues_of_four }

test "the game comes from the pair's last series that has any left, home or away" {
  league = league_of([5, 6, 7], [(0, 1, 2), (1, 0, 3), (0, 2, 1), (0, 1, 0)])
  others = [(0, 1, 2), (1, 0, 2), (0, 2, 1), (0, 1, 0)]
  expect Trip.of(league, 0, 1) == Trip {
    club: 0,
    opponent: 1,
    won: league_of([6, 6, 7], others),
    lost: league_of([5, 7, 7], others),
  }
}

test "there's no trip without a game left between the two" {
  league = league_of([5, 6, 7, 8], [(0, 1, 0), (1, 2, 1), (0, 3, 1)])
  expect Trip.of(league, 0, opponent: each(0, 1, 2)) is none
}

test "the game can take a team past the most wins that a file can give it" {
  expect Trip.of(league_of([max_games, max_games], [(0, 1, 1)]), 0, 1) is some(trip)
    and trip.won.teams[0].wins == max_games + 1
    and trip.lost.teams[1].wins == max_games + 1
}

fn window(league: League, club: TeamId, opponent: TeamId) -> Window? {
  trip = Trip.of(league, club, opponent) else panic("no game is left")
  if trip.stakes(league) is :matters(fewest, most, _) { Window { fewest, most } } else { none }
}

test "agrees with trying every set of results" (race: SmallRace) {
  (league, club) = (race.league(), race.club())
  for opponent in 0..league.teams.size {
    has_game = model.without_trip(league, club, opponent) is not none
    expect (Trip.of(league, club, opponent) is not none) == has_game
    if has_game {
      expect window(league, club, opponent) == model.window(league, club, opponent)
    }
  }
}

test "the difference between level and alone is enough to matter" {
  expect window(league_of([9, 7, 9], [(0, 1, 1)]), 0, 1) == Window { fewest: 0, most: 0 }
}

test "what the game means for other teams doesn't count" {
  expect window(league_of([9, 6, 7], [(0, 1, 1), (1, 2, 1)]), 0, 1) is none
  expect window(league_of([0, 7, 7], [(0, 1, 1)]), 0, 1) is none
}

test "the game stops mattering with too few other wins, and with too many" {
  expect window(league_of([5, 0, 9], [(0, 1, 9)]), 0, 1) == Window { fewest: 3, most: 4 }
}

test "the largest numbers are exact" {
  expect window(league_of([max_games, max_games], [(0, 1, max_games)]), 0, 1)
    == Window { fewest: 2_147_483_647, most: 2_147_483_647 }
}

fn shows_all_or_nothing(league: League, club: TeamId, opponent: TeamId) -> Bool {
  trip = Trip.of(league, club, opponent) else panic("no game is left")
  trip.stakes(league) is :matters(_, _, example)
    and example.finish(trip.won, club) == :first_alone
    and example.finish(trip.lost, club) == :below_top
}

test "the example is all or nothing, even if the club has to win other games for that" {
  // T2's 8 wins call for three of the club's own, and T1 only keeps up if they're all against T3.
  league = league_of([5, 5, 8, 0], [(0, 1, 4), (0, 3, 3)])
  expect window(league, 0, 1) == Window { fewest: 2, most: 3 }
  expect shows_all_or_nothing(league, 0, 1)
}

test "the example is all or nothing whenever some results are" (race: SmallRace) {
  (league, club) = (race.league(), race.club())
  for opponent in 0..league.teams.size {
    if model.without_trip(league, club, opponent) is none { continue }
    expect shows_all_or_nothing(league, club, opponent)
      == model.can_be_all_or_nothing(league, club, opponent)
  }
}

test "agrees in every league of four with up to two wins each and one other game for each pair" {
  set_time_limit(120s)
  for league in leagues_of_four(extra: [(2, 1, 1)]) {
    expect window(league, 1, 2) == model.window(league, 1, 2)
    expect shows_all_or_nothing(league, 1, 2) == model.can_be_all_or_nothing(league, 1, 2)
  }
}
