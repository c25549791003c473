// One way for the season to end, and what it means to finish first in it.
import ./league { Goal, League, Series, TeamId }

// How the games of one series went.
pub data Score { home_wins: u32, away_wins: u32 }

// It has a score for each series, in the order of the league's schedule.
pub data Scenario { scores: List<Score> }

// Whether each remaining game has exactly one winner.
pub spec fn Scenario.settles(self, league: League) -> Bool {
  @scores.size == league.schedule.size and every i, series in league.schedule {
    @scores[i].away_wins == series.games - @scores[i].home_wins
  }
}

// The check that runs. The claims use `settles`, so that a slip in either would break a proof.
pub fn Scenario.is_complete(self, league: League) -> Bool {
  claim result == @settles(league)

  @scores.size == league.schedule.size and every i, score in @scores {
    Int(score.home_wins) + score.away_wins == league.schedule[i].games
  }
}

// A team's wins in the first `count` series of the schedule.
pub spec fn wins_in_first(schedule: [Series], scores: [Score], count: Int, team: Int) -> Int {
  decreases count
  claim result >= 0

  if count <= 0 or count > schedule.size or count > scores.size { return 0 }
  series = schedule[count - 1]
  score = scores[count - 1]
  wins_in_first(schedule, scores, count - 1, team)
    + (if series.home == team { Int(score.home_wins) } else { 0 })
    + (if series.away == team { Int(score.away_wins) } else { 0 })
}

pub spec fn Scenario.new_wins(self, league: League, team: Int) -> Int {
  wins_in_first(league.schedule, @scores, league.schedule.size, team)
}

pub spec fn Scenario.total(self, league: League, team: Int) -> Int {
  league.wins_of(team) + @new_wins(league, team)
}

// This doesn't use `Goal.lead`, so that a slip in that table would break a proof.
pub spec fn Scenario.reaches(self, league: League, club: TeamId, goal: Goal) -> Bool {
  every rival in 0..league.teams.size {
    rival == club or match goal {
      :at_least_level => @total(league, rival) <= @total(league, club)
      :alone => @total(league, rival) < @total(league, club)
    }
  }
}

// Each team's wins at the end of the season.
pub fn Scenario.totals(self, league: League) -> List<Int> {
  require @scores.size == league.schedule.size
  claim result.size == league.teams.size
  claim every team in 0..result.size { result[team] == @total(league, team) }

  var totals = league.teams.map(team => Int(team.wins))
  for i, series in league.schedule {
    invariant totals.size == league.teams.size

    totals[series.home] += @scores[i].home_wins
    totals[series.away] += @scores[i].away_wins
  }

  totals
}

pub type Finish = first_alone | level_at_top | below_top

pub spec fn Scenario.true_finish(self, league: League, club: TeamId) -> Finish {
  if @reaches(league, club, :alone) { return :first_alone }
  if @reaches(league, club, :at_least_level) { :level_at_top } else { :below_top }
}

pub fn Scenario.finish(self, league: League, club: TeamId) -> Finish {
  require @scores.size == league.schedule.size, club < league.teams.size
  claim result == @true_finish(league, club)

  totals = @totals(league)
  if totals.any(total => total > totals[club]) { return :below_top }
  is_tied = any rival in 0..totals.size { rival != club and totals[rival] == totals[club] }
  if is_tied { :level_at_top } else { :first_alone }
}

// Turns up to `count` of a team's losses into wins, and returns how many it found.
pub fn Scenario.give_wins(
  edit self,
  league: League,
  team: TeamId,
  count: Int,
  against: fn(TeamId) -> Bool,
) -> Int {
  var owed = u32(count)
  for i, series in league.schedule {
    edit score = @scores[i]
    if series.home == team and against(series.away) {
      owed -= transfer(edit score.away_wins, edit score.home_wins, owed)
    } else if series.away == team and against(series.home) {
      owed -= transfer(edit score.home_wins, edit score.away_wins, owed)
    }
  }

  count - owed
}

// Returns how many wins were moved.
fn transfer(edit from: u32, edit to: u32, at_most: u32) -> u32 {
  moved = min(from, at_most)
  from -= moved
  to += moved
  moved
}

// Gives a rival `count` more wins, which has to be possible without changing the club's total. No
// other team gains any.
pub fn Scenario.lift(edit self, league: League, club: TeamId, rival: TeamId, count: Int) {
  from_club = count - @give_wins(league, rival, count, against: team => team != club)

  // For each game that the club gives up to the rival, it takes one from another team.
  _ = @give_wins(league, rival, from_club, against: team => team == club)
  _ = @give_wins(league, club, from_club, against: team => team != rival)
}

// What a club is trying for: to reach `goal` by winning `wins` of its remaining games.
pub data Target { club: TeamId, goal: Goal, wins: Size }

// The most wins that a rival may end with.
pub fn Target.rival_limit(self, league: League) -> Int {
  league.teams[@club].wins + @wins - @goal.lead
}

// Whether the club reaches its goal with the target's wins, or with fewer.
pub spec fn Scenario.reaches_within(self, league: League, target: Target) -> Bool {
  @settles(league)
    and @new_wins(league, target.club) <= target.wins
    and @reaches(league, target.club, target.goal)
}

pub fn Scenario.meets(self, league: League, target: Target) -> Bool {
  require target.club < league.teams.size
  claim result
    == (@settles(league)
      and @new_wins(league, target.club) == target.wins
      and @reaches(league, target.club, target.goal))

  if not @is_complete(league) { return false }
  totals = @totals(league)
  club_total = totals[target.club]
  club_total == league.teams[target.club].wins + target.wins and every rival in 0..totals.size {
    rival == target.club or totals[rival] + target.goal.lead <= club_total
  }
}

// A team can't win more games than it plays.
pub proof fn wins_fit_in_games(league: League, scenario: Scenario, team: TeamId, count: Int) {
  require scenario.settles(league), 0 <= count <= league.schedule.size
  claim wins_in_first(league.schedule, scenario.scores, count, team)
    <= league.schedule[..count].sum(series => series.games_of(team))
}
