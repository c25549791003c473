import ./league { max_games }
import ./model { WinsNeeded }
import ./samples { SmallRace, league_of }

fn certain(league: League, club: TeamId = 0) -> WinsNeeded {
  WinsNeeded {
    at_least_level: certain_wins(league, club, :at_least_level),
    alone: certain_wins(league, club, :alone),
  }
}

test "agrees with trying every set of results" (race: SmallRace) {
  expect certain(race.league(), race.club()) == model.certain_wins(race.league(), race.club())
}

test "a win against the rival counts twice, but only once the club has no others to take" {
  expect certain(league_of([10, 10, 0], [(0, 1, 4)])) == WinsNeeded { at_least_level: 2, alone: 3 }
  expect certain(league_of([10, 10, 0], [(0, 1, 2), (2, 0, 3), (1, 0, 2)]))
    == WinsNeeded { at_least_level: 4, alone: 4 }
}

test "winning every game isn't enough if a rival can do as well" {
  expect certain(league_of([5, 5, 0], [(0, 2, 2), (1, 2, 2)]))
    == WinsNeeded { at_least_level: 2, alone: none }
  expect certain(league_of([5, 5, 0], [(0, 2, 2), (1, 2, 3)]))
    == WinsNeeded { at_least_level: none, alone: none }
}

test "a club with no rivals needs no wins" {
  expect certain(league_of([0], [])) == WinsNeeded { at_least_level: 0, alone: 0 }
}

test "the largest numbers are exact" {
  league = league_of([max_games, max_games - 1], [(0, 1, max_games)])
  expect certain(league) == WinsNeeded { at_least_level: 2_147_483_647, alone: 2_147_483_648 }
}
