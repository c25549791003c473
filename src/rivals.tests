import ./league { Goal }
import ./samples { league_of }

fn rules_out_first_team(league: League, members: [TeamId], goal: Goal, wins: Size) -> Bool {
  Group.of(league, members).rules_out(league, Target { club: 0, goal, wins })
}

test "half a win over the club's best is enough, though neither rival is ahead" {
  league = league_of([10, 10, 10], [(1, 2, 1)])
  expect rules_out_first_team(league, [1, 2], :at_least_level, 0)
  expect not rules_out_first_team(league, [1], :at_least_level, 0)
}

test "an average that equals the club's best only rules out finishing alone" {
  league = league_of([10, 9, 9], [(1, 2, 2)])
  expect rules_out_first_team(league, [1, 2], :alone, 0)
  expect not rules_out_first_team(league, [1, 2], :at_least_level, 0)
}

test "the games that the club doesn't win go to its rivals" {
  league = league_of([0, 0], [(0, 1, 4)])
  expect rules_out_first_team(league, [1], :at_least_level, 1)
  expect not rules_out_first_team(league, [1], :at_least_level, 2)
}

test "an empty group proves nothing, and nor does one with the club in it" {
  league = league_of([0, 9], [])
  expect not rules_out_first_team(league, [], each(Goal.all), 0)
  expect not rules_out_first_team(league, [0, 1], each(Goal.all), 0)
}
