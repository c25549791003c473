// The arithmetic that rules a club out. Someone in a group of rivals has to win each game inside
// the group, so its total has a floor, and at least one of its members reaches the average.
part proofs/rivals

import ./average { Average }
import ./league { Goal, League, Series, TeamId }
import ./scenario { Scenario, Target, wins_fit_in_games, wins_in_first }

// It has a flag for each team in the league.
pub data Group { is_member: List<Bool> }

pub fn Group.of(league: League, members: [TeamId]) -> Group {
  var is_member = List.filled(league.teams.size, false)
  for team in members { is_member[team] = true }
  Group { is_member }
}

pub fn Group.has(self, team: Int) -> Bool {
  claim result == (0 <= team < @is_member.size and @is_member[team])

  @is_member.get(team) == true
}

pub fn Group.members(self) -> List<TeamId> {
  claim result == @members_below(@is_member.size)

  var members = List<TeamId>()
  for team, is_member in @is_member {
    if is_member { members.push(team) }
  }

  members
}

pub spec fn Group.members_below(self, end: Int) -> List<Int> {
  decreases end
  claim every team in result { 0 <= team < end and @has(team) }

  if end <= 0 { return [] }
  if @has(end - 1) { @members_below(end - 1) + [end - 1] } else { @members_below(end - 1) }
}

// A game is among the group if it has a member on both sides.
pub fn Group.games_among_in_series(self, series: Series) -> Int {
  if @has(series.home) and @has(series.away) { series.games } else { 0 }
}

// The series' games if they're between the club and a member, and otherwise 0.
fn Group.club_games_in_series(self, club: TeamId, series: Series) -> Int {
  if @has(series.home) or @has(series.away) { series.games_of(club) } else { 0 }
}

// The wins that the members have already.
pub fn Group.wins(self, league: League) -> Int {
  claim result == @members_below(@is_member.size).sum(team => league.wins_of(team))

  @members().sum(team => Int(league.teams[team].wins))
}

pub fn Group.games_among_in_league(self, league: League) -> Int {
  claim result == @true_games_among(league)

  league.schedule.sum(series => @games_among_in_series(series))
}

// The claims' own count of those games, so that a slip in the code's breaks a proof.
pub spec fn Group.true_games_among(self, league: League) -> Int {
  league.schedule.sum(series => if @has(series.home) and @has(series.away) {
    series.games
  } else {
    0
  })
}

// What the members are sure to have between them at the end of the season.
pub fn Group.least_total(self, league: League) -> Int {
  @wins(league) + @games_among_in_league(league)
}

pub fn Group.least_average(self, league: League) -> Average {
  spec members = @members_below(@is_member.size)
  spec total = members.sum(team => league.wins_of(team)) + @true_games_among(league)
  claim result.count == members.size, result.whole * result.count + result.remainder == total

  Average.of(@least_total(league), @members().size)
}

// Whether the members are sure to average more wins than the target allows a rival. They also get
// their games against the club, apart from as many as the target lets it win.
pub fn Group.rules_out(self, league: League, target: Target) -> Bool {
  require target.club < league.teams.size
  claim if result { is_out_of_reach(league, target) }
  claim if target.wins == league.games_to_play(target.club) {
    result == @outpaces(league, target.club, target.goal)
  }

  if @is_member.size != league.teams.size or @has(target.club) { return false }
  against_club = league.schedule.sum(series => @club_games_in_series(target.club, series))

  // So a club that wins all of its games leaves none of these to the group.
  prove against_club <= league.games_to_play(target.club)

  total = @least_total(league) + max(against_club - target.wins, 0)
  is_too_many = total > @members().size * target.rival_limit(league)
  prove every scenario: Scenario {
    if is_too_many { not scenario.reaches_within(league, target) }
  } by {
    if scenario.reaches_within(league, target) {
      total_is_capped(self, league, scenario, target)
      new_wins_have_a_floor(self, league, scenario, target.club, league.schedule.size)
    }
  }

  is_too_many
}

// The proof that the fans are shown: the members' average is above the club's best total, or for
// finishing alone, above one less than that. Both sides are multiplied by the group's size.
pub spec fn Group.outpaces(self, league: League, club: TeamId, goal: Goal) -> Bool {
  members = @members_below(league.teams.size)
  total = members.sum(team => league.wins_of(team)) + @true_games_among(league)
  best = league.wins_of(club) + league.games_to_play(club)
  @is_member.size == league.teams.size and members.size > 0 and not @has(club) and match goal {
    :at_least_level => total > members.size * best
    :alone => total > members.size * (best - 1)
  }
}

// No set of results reaches the goal with the target's wins, or with fewer.
pub spec fn is_out_of_reach(league: League, target: Target) -> Bool {
  every scenario: Scenario { not scenario.reaches_within(league, target) }
}
