import ./league { max_games }
import ./samples { league_of }

test "the game comes from the pair's last series that has any left, home or away" {
  league = league_of([5, 6, 7], [(0, 1, 2), (1, 0, 3), (0, 2, 1), (0, 1, 0)])
  others = [(0, 1, 2), (1, 0, 2), (0, 2, 1), (0, 1, 0)]
  expect Trip.of(league, 0, 1) == Trip {
    club: 0,
    opponent: 1,
    won: league_of([6, 6, 7], others),
    lost: league_of([5, 7, 7], others),
  }
}

test "there's no trip without a game left between the two" {
  league = league_of([5, 6, 7, 8], [(0, 1, 0), (1, 2, 1), (0, 3, 1)])
  expect Trip.of(league, 0, opponent: each(0, 1, 2)) is none
}

test "the game can take a team past the most wins that a file can give it" {
  expect Trip.of(league_of([max_games, max_games], [(0, 1, 1)]), 0, 1) is some(trip)
    and trip.won.teams[0].wins == max_games + 1
    and trip.lost.teams[1].wins == max_games + 1
}
