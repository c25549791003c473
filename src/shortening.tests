import ./samples { league_of }

test "a group is shortened to the leaders that it needs" {
  win_all = Target { club: 0, goal: :at_least_level, wins: 0 }
  two_suffice = league_of([10, 9, 10, 10], [(1, 2, 1), (2, 3, 1)])
  expect shortened(Group.of(two_suffice, [1, 2, 3]), two_suffice, win_all).members() == [2, 3]

  needs_three = league_of([10, 9, 10, 10], [(1, 2, 1), (1, 3, 1)])
  expect shortened(Group.of(needs_three, [1, 2, 3]), needs_three, win_all).members() == [1, 2, 3]
}
