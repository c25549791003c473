// Decides whether the game that the fans would travel to can change the club's finish.
//
// It does so just when a win leaves the club at least level, and a loss doesn't leave it first
// alone. The first takes enough wins in the club's other games, and the second few enough.
part proofs/trip

import ./certainty {
  certain_wins, enough_wins_are_safe, holds_off, rival_is_capped, wins_to_hold_off,
}
import ./league { Goal, League, TeamId }
import ./rivals { Group }
import ./scenario { Scenario, wins_fit_in_games }
import ./verdict { Plan, decide, is_possible, needs_at_least, proves_impossible, search }

// `won` and `lost` are the league after that game. They have the same games left, so one scenario
// for those plays out in both.
pub type Trip {
  pub readonly club: TeamId,
  pub readonly opponent: TeamId,
  pub readonly won: League,
  pub readonly lost: League,
}
  claim @club != @opponent, @club < @won.teams.size, @opponent < @won.teams.size
  claim @won.teams.size == @lost.teams.size, @won.schedule == @lost.schedule

  // The two differ in who won that one game, and in nothing else.
  claim every team in 0..@won.teams.size {
    @won.wins_of(team) - @lost.wins_of(team)
      == if team == @club { 1 } else if team == @opponent { -1 } else { 0 }
  }

// Takes a game from the last series in which the two have any left, if there is one.
pub fn Trip.of(league: League, club: TeamId, opponent: TeamId) -> Trip? {
  claim (result is none) == (last_meeting(league, club, opponent) is none)
  claim if result is some(trip) {
    trip.club == club and trip.opponent == opponent and trip.is_in(league)
  }

  at = try league.schedule.find_last_where(series => series.has_game_between(club, opponent))
  Trip { club, opponent, won: league.after(at, club), lost: league.after(at, opponent) }
}

spec fn last_meeting(league: League, club: TeamId, opponent: TeamId) -> Int? {
  league.schedule.find_last_where(series => series.games > 0 and series.is_between(club, opponent))
}

pub spec fn Trip.is_in(self, league: League) -> Bool {
  last_meeting(league, @club, @opponent) is some(at)
    and @won.is_after(league, at, @club)
    and @lost.is_after(league, at, @opponent)
}

pub type Stakes =
  | matters(fewest: Size, most: Size, example: Scenario)  // These are about the other games.
  | out(rivals: Group)
  | already_first

pub spec fn Stakes.is_right(self, league: League, trip: Trip) -> Bool {
  (self is :matters(_, _, _)) == trip.can_matter() and match self {
    :matters(fewest, most, example) =>
      trip.matters_from(fewest, to: most) and trip.is_shown_by(example)
    :out(rivals) => proves_impossible(rivals, league, trip.club, :at_least_level)
    :already_first => league.keeps_rivals_below(league.wins_of(trip.club), trip.club)
  }
}

pub fn Trip.stakes(self, league: League) -> Stakes {
  proved require @is_in(league)
  claim result.is_right(league, self)

  if certain_wins(league, @club, :alone) == 0 {
    proof first_place_is_settled(self, league)
    return :already_first
  }

  :possible(level) = search(@won, @club, :at_least_level) else {
    proof no_win_is_enough(self)

    // The fans are shown the ordinary report's group.
    :out(rivals) = decide(league, @club) else panic("a win can't put the club out")
    return :out(rivals)
  }

  to_hold_off = wins_to_hold_off(@lost, @club, :alone)
  chaser = to_hold_off.find_max_by(wins => wins) else panic("the club is one of the teams")
  most = min(to_hold_off[chaser] - 1, @lost.games_left(@club))
  proof wins_are_in_range(self, level.wins, to_hold_off[chaser])

  // Neither end of the range is given without results that show it.
  with_fewest = @close_finish(level, level.wins, chaser, :alone)
  _with_most = @close_finish(level, most, chaser, :alone)
  :matters(level.wins, most, @all_or_nothing() else with_fewest)
}

// Results in which a win means first alone and a loss means below the top, if there are any. Only
// the opponent gains by the loss, so it has to be the one that passes the club, and the fewer wins
// the club has, the easier that is.
fn Trip.all_or_nothing(self) -> Scenario? {
  claim if result is some(others) { @is_all_or_nothing(others) }
  claim if result is none {
    every others: Scenario { not @is_all_or_nothing(others) }
  }

  :possible(alone) = search(@won, @club, :alone) else return none
  proof opponent_must_pass(self, alone.wins)
  if alone.wins >= wins_to_hold_off(@lost, @club, :at_least_level)[@opponent] { return none }

  others = @close_finish(alone, alone.wins, @opponent, :at_least_level)
  if others.finish(@won, @club) != :first_alone or others.finish(@lost, @club) != :below_top {
    panic("the results that make the game all or nothing failed their check")
  }

  others
}

// Changes a plan for `won` into results in which the club has `wins` other wins, and `rival` just
// keeps it from the goal after a loss. No other rival gains, so a win is as good as in the plan.
fn Trip.close_finish(self, plan: Plan, wins: Size, rival: TeamId, goal: Goal) -> Scenario {
  claim @matters_in(result), result.new_wins(@won, @club) == wins

  var others = plan.scenario
  _ = others.give_wins(@lost, @club, wins - plan.wins, against: _ => true)
  totals = others.totals(@lost)
  spoiling_total = totals[@club] - goal.lead + 1
  if totals[rival] < spoiling_total {
    others.lift(@lost, @club, rival, spoiling_total - totals[rival])
  }

  is_right = others.is_complete(@lost)
    and others.totals(@lost)[@club] == @lost.teams[@club].wins + wins
    and others.finish(@won, @club) != others.finish(@lost, @club)
  if not is_right {
    panic("the results that make the game matter failed their check")
  }

  others
}

// Each of the other games has one winner, and then a win and a loss give different finishes.
pub spec fn Trip.matters_in(self, others: Scenario) -> Bool {
  others.settles(@won) and others.true_finish(@won, @club) != others.true_finish(@lost, @club)
}

pub spec fn Trip.can_matter(self) -> Bool {
  any others: Scenario { @matters_in(others) }
}

// It can matter with each of those numbers of other wins, and not with fewer or more.
pub spec fn Trip.matters_from(self, fewest: Int, to: Int) -> Bool {
  @can_matter_with(fewest) and @can_matter_with(to) and every others: Scenario {
    if @matters_in(others) { fewest <= others.new_wins(@won, @club) <= to }
  }
}

spec fn Trip.can_matter_with(self, wins: Int) -> Bool {
  any others: Scenario { @matters_in(others) and others.new_wins(@won, @club) == wins }
}

pub spec fn Trip.is_shown_by(self, example: Scenario) -> Bool {
  @matters_in(example) and every others: Scenario {
    if @is_all_or_nothing(others) { @is_all_or_nothing(example) }
  }
}

spec fn Trip.is_all_or_nothing(self, others: Scenario) -> Bool {
  others.settles(@won)
    and others.reaches(@won, @club, :alone)
    and not others.reaches(@lost, @club, :at_least_level)
}
