import ./samples { league_of }

test "the only split that keeps every rival level is found" {
  league = league_of([10, 9, 8, 10], [(1, 2, 2), (2, 3, 1)])
  scores: List<Score> = [Score { home_wins: 1, away_wins: 1 }, Score { home_wins: 1, away_wins: 0 }]
  expect attempt(league, Target { club: 0, goal: :at_least_level, wins: 0 })
    == :reached(Scenario { scores })
}

test "the cut leaves out a rival that has room to spare" {
  league = league_of([10, 10, 10, 0], [(1, 2, 1), (2, 3, 5)])
  expect attempt(league, Target { club: 0, goal: :at_least_level, wins: 0 })
    == :blocked(Group.of(league, [1, 2]))
}

test "a leader who is already too far ahead is a group of one" {
  league = league_of([3, 5, 6], [(0, 1, 1)])
  expect attempt(league, Target { club: 0, goal: :at_least_level, wins: 1 })
    == :blocked(Group.of(league, [2]))
}

test "the club gets all of the target's wins, even where its rivals have room for them" {
  league = league_of([20, 0, 0], [(0, 1, 2), (2, 0, 3)])
  wins = each(0..=5)
  expect attempt(league, Target { club: 0, goal: :alone, wins }) is :reached(scenario)
    and scenario.totals(league)[0] == 20 + wins
}

test "a room that's wider than 32 bits still fits the flow" {
  league = league_of([max_games, 0], [(0, 1, max_games)])
  expect attempt(league, Target { club: 0, goal: :alone, wins: 9 }) is :reached(scenario)
    and scenario.totals(league) == [max_games + 9, max_games - 9]
}
