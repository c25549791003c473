import ./league { max_games }
import ./model { WinsNeeded }
import ./samples { Few, SmallRace, league_of, leagues_of_four, tight_league }

fn fewest(league: League, club: TeamId) -> WinsNeeded {
  verdict = decide(league, club)
  WinsNeeded {
    at_least_level: verdict.fewest_wins(:at_least_level),
    alone: verdict.fewest_wins(:alone),
  }
}

test "agrees with trying every set of results" (race: SmallRace) {
  expect fewest(race.league(), race.club()) == model.fewest_wins(race.league(), race.club())
}

test "agrees in every league of four with up to two wins each and one game for each pair" {
  for league in leagues_of_four() { expect fewest(league, 1) == model.fewest_wins(league, 1) }
}

test "a deciding game can't end level" {
  expect fewest(league_of([7, 7], [(0, 1, 1)]), 0) == WinsNeeded { at_least_level: 1, alone: 1 }
}

test "a finished season is read off the table" {
  league = league_of([7, 7, 6], [])
  expect decide(league, 0) is :level_at_best(_, _)
  expect decide(league, 2) is :out(_)
  expect decide(league_of([0], []), 0) is :alone(_, none)
}

test "the largest numbers are exact" {
  league = league_of([max_games, max_games - 1], [(0, 1, max_games)])
  expect fewest(league, 0) == WinsNeeded { at_least_level: 2_147_483_647, alone: 2_147_483_648 }
}

// Without this, a change to the samples could leave the tests that use them with only easy cases.
test "the full-sized leagues have every verdict, and proofs that need many rivals" {
  verdicts = List.filled_by(200, seed => decide(tight_league(u32(seed)), 0))
  expect verdicts.count(found => found is :out(rivals) and rivals.members().size > 4) >= 10
  expect verdicts.count(found => found is :level_at_best(_, rivals) and rivals.members().size > 4)
    >= 10
  expect verdicts.count(found => found is :alone(_, some(_))) >= 10
  expect verdicts.count(found => found is :alone(_, none)) >= 10
}

fn expect_no_spare_rival(league: League) {
  (rivals, limit) = match decide(league, 0) {
    :out(group) => (group.members(), league.best_total(0))
    :level_at_best(_, group) => (group.members(), league.best_total(0) - 1)
    :alone(_, _) => return
  }

  for left_out in rivals {
    others = rivals.filter(team => team != left_out)
    wins = others.sum(team => Int(league.teams[team].wins))
    inside = league.schedule.filter(series => others.has(series.home) and others.has(series.away))
    expect wins + inside.sum(series => Int(series.games)) <= others.size * limit
  }
}

test "a proof needs every rival that it names" (seed: u32) {
  expect_no_spare_rival(tight_league(seed))
}

test "a proof needs every rival, even where many groups would do" (seed: u32, setback: Few) {
  league = tight_league(seed)
  var teams = league.teams
  teams[0].wins -= min(u32(setback), teams[0].wins)
  expect_no_spare_rival(League { teams, schedule: league.schedule })
}

test "on a last day with 28 rivals level, one game between two of them is the proof" {
  league = league_of(List.filled(29, 10), List.filled_by(14, i => (1 + i, 15 + i, 1)))
  expect decide(league, 0) is :out(rivals) and rivals.members().size == 2
}
