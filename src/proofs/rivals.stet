// Why a group whose average is too high rules out every set of results.
part of rivals

// That arithmetic is a proof by itself, however the group was found.
pub proof fn outpacing_is_enough(group: Group, league: League, club: TeamId, goal: Goal) {
  require club < league.teams.size
  claim every scenario: Scenario {
    if group.outpaces(league, club, goal) and scenario.settles(league) {
      not scenario.reaches(league, club, goal)
    }
  } by {
    if scenario.reaches(league, club, goal) {
      wins_fit_in_games(league, scenario, club, league.schedule.size)
      total_is_capped(group, league, scenario, Target {
        club,
        goal,
        wins: league.games_to_play(club),
      })

      new_wins_have_a_floor(group, league, scenario, club, league.schedule.size)
    }
  }
}

// The members' wins in the first `count` series.
spec fn Group.new_wins(self, league: League, scenario: Scenario, count: Int) -> Int {
  @members_below(league.teams.size)
    .sum(team => wins_in_first(league.schedule, scenario.scores, count, team))
}

// If no rival passes the limit, then the group's total is at most that many for each member.
proof fn total_is_capped(group: Group, league: League, scenario: Scenario, target: Target) {
  require target.club < league.teams.size, not group.has(target.club)
  require scenario.reaches_within(league, target)

  spec members = group.members_below(league.teams.size)
  claim members.sum(team => league.wins_of(team))
      + group.new_wins(league, scenario, league.schedule.size)
    <= members.size * target.rival_limit(league)
}

// A series adds to the group just what its members won in it.
proof fn one_more_series(group: Group, league: League, scenario: Scenario, at: Int, end: Int) {
  require 0 <= at < league.schedule.size, at < scenario.scores.size

  spec series = league.schedule[at]
  spec score = scenario.scores[at]
  spec members = group.members_below(end)
  claim members.sum(team => wins_in_first(league.schedule, scenario.scores, at + 1, team))
    == members.sum(team => wins_in_first(league.schedule, scenario.scores, at, team))
      + (if series.home < end and group.has(series.home) { Int(score.home_wins) } else { 0 })
      + (if series.away < end and group.has(series.away) { Int(score.away_wins) } else { 0 })

  decreases end

  if end > 0 { one_more_series(group, league, scenario, at, end - 1) }
}

// The group wins every game inside it, and every game against the club that the club doesn't.
proof fn new_wins_have_a_floor(
  group: Group,
  league: League,
  scenario: Scenario,
  club: TeamId,
  count: Int,
) {
  require scenario.settles(league), not group.has(club), 0 <= count <= league.schedule.size

  spec inside = league.schedule[..count].sum(series => group.games_among_in_series(series))
  spec against_club =
    league.schedule[..count].sum(series => group.club_games_in_series(club, series))
  spec club_wins = wins_in_first(league.schedule, scenario.scores, count, club)
  claim group.new_wins(league, scenario, count) >= inside + max(against_club - club_wins, 0)

  decreases count

  if count > 0 {
    new_wins_have_a_floor(group, league, scenario, club, count - 1)
    one_more_series(group, league, scenario, count - 1, league.teams.size)
  }
}
