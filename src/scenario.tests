import ./samples { league_of }

fn three_teams() -> League { league_of([5, 6, 4], [(0, 1, 2), (2, 0, 1)]) }

fn scenario_of(scores: [(u32, u32)]) -> Scenario {
  Scenario { scores: scores.map(((home_wins, away_wins)) => Score { home_wins, away_wins }) }
}

test "a game can't have two winners, or none, or be left out" {
  expect scenario_of([(1, 1), (0, 1)]).is_complete(three_teams())
  expect not scenario_of([(1, 1), (1, 1)]).is_complete(three_teams())
  expect not scenario_of([(1, 0), (0, 1)]).is_complete(three_teams())
  expect not scenario_of([(1, 1)]).is_complete(three_teams())
}

test "results that leave a game unplayed meet no target" {
  unfinished = scenario_of([(2, 0), (0, 0)])
  expect not unfinished.meets(three_teams(), Target { club: 0, goal: :alone, wins: 2 })
}

test "the totals add home and away wins to the standings" {
  expect scenario_of([(1, 1), (0, 1)]).totals(three_teams()) == [7, 7, 4]
}

test "a tie at the top is level, and not alone" {
  tie = scenario_of([(1, 1), (0, 1)])
  expect tie.meets(three_teams(), Target { club: 0, goal: :at_least_level, wins: 2 })
  expect not tie.meets(three_teams(), Target { club: 0, goal: :alone, wins: 2 })
}

test "a target is met only with its exact number of wins" (wins: u8) {
  sweep = scenario_of([(2, 0), (0, 1)])
  expect sweep.meets(three_teams(), Target { club: 0, goal: :alone, wins }) == (wins == 3)
}

test "a rival is lifted at the other teams' cost, and the club keeps its total" {
  league = league_of([0, 0, 0], [(0, 1, 2), (2, 0, 2), (1, 2, 1)])
  (count, totals) = each((0, [2, 0, 3]), (1, [2, 1, 2]), (2, [2, 2, 1]), (3, [2, 3, 0]))
  var scenario = scenario_of([(2, 0), (2, 0), (0, 1)])
  scenario.lift(league, club: 0, rival: 1, count)
  expect scenario.is_complete(league) and scenario.totals(league) == totals
}

test "each team's finish is read off the totals" {
  tie = scenario_of([(1, 1), (0, 1)])
  expect tie.finish(three_teams(), each(0, 1)) == :level_at_top
  expect tie.finish(three_teams(), 2) == :below_top
  expect scenario_of([(2, 0), (0, 1)]).finish(three_teams(), 0) == :first_alone
}
