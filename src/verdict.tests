import ./league { max_games }
import ./model { Fewest }
import ./samples { SmallRace, league_of }

fn fewest(league: League, club: TeamId) -> Fewest {
  match decide(league, club) {
    :out(_) => Fewest { at_least_level: none, alone: none }
    :level_at_best(tie, _) => Fewest { at_least_level: tie.wins, alone: none }
    :alone(plan, tie) => Fewest { at_least_level: tie?.wins else plan.wins, alone: plan.wins }
  }
}

test "agrees with trying every set of results" (race: SmallRace) {
  expect fewest(race.league(), race.club()) == model.fewest_wins(race.league(), race.club())
}

test "agrees in every league of four with up to two wins each and one game for each pair" {
  pairs = [(0, 1), (2, 0), (0, 3), (1, 2), (3, 1), (2, 3)]
  for standings in 0..81 {
    wins = List.filled_by(4, team => standings / 3.pow(team) % 3)
    for games in 0..64 {
      league = league_of(wins, List.filled_by(6, i => (pairs[i].0, pairs[i].1, (games >> i) & 1)))
      expect fewest(league, 1) == model.fewest_wins(league, 1)
    }
  }
}

test "a deciding game can't end level" {
  expect fewest(league_of([7, 7], [(0, 1, 1)]), 0) == Fewest { at_least_level: 1, alone: 1 }
}

test "a finished season is read off the table" {
  league = league_of([7, 7, 6], [])
  expect decide(league, 0) is :level_at_best(_, _)
  expect decide(league, 2) is :out(_)
  expect decide(league_of([0], []), 0) is :alone(_, none)
}

test "the largest numbers are exact" {
  league = league_of([max_games, max_games - 1], [(0, 1, max_games)])
  expect fewest(league, 0) == Fewest { at_least_level: 2_147_483_647, alone: 2_147_483_648 }
}
