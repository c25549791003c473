// Decides whether the game that the fans would travel to can change the club's finish.
//
// It does so just when a win leaves the club at least level, and a loss doesn't leave it first
// alone. The first takes enough wins in the club's other games, and the second few enough.
import ./certainty { certain_wins, wins_to_hold_off }
import ./league { Goal, League, TeamId }
import ./rivals { Group }
import ./scenario { Scenario }
import ./verdict { Plan, decide, search }

// `won` and `lost` are the league after that game. They have the same games left, so one scenario
// for those plays out in both.
pub data Trip { club: TeamId, opponent: TeamId, won: League, lost: League }

// Takes a game from the last series in which the two have any left, if there is one.
pub fn Trip.of(league: League, club: TeamId, opponent: TeamId) -> Trip? {
  at = try league.schedule.find_last_where(series => series.has_game_between(club, opponent))
  Trip { club, opponent, won: league.after(at, club), lost: league.after(at, opponent) }
}

pub type Stakes =
  | matters(fewest: Size, most: Size, example: Scenario)  // These are about the other games.
  | out(rivals: Group)
  | already_first

pub fn Trip.stakes(self, league: League) -> Stakes {
  if certain_wins(league, @club, :alone) == 0 { return :already_first }

  :possible(level) = search(@won, @club, :at_least_level) else {
    // The fans are shown the ordinary report's group.
    :out(rivals) = decide(league, @club) else panic("a win can't put the club out")
    return :out(rivals)
  }

  to_hold_off = wins_to_hold_off(@lost, @club, :alone)
  chaser = to_hold_off.find_max_by(wins => wins) else panic("the club is one of the teams")
  most = min(to_hold_off[chaser] - 1, @lost.games_left(@club))

  // Neither end of the range is given without results that show it.
  with_fewest = @close_finish(level, level.wins, chaser, :alone)
  _with_most = @close_finish(level, most, chaser, :alone)
  :matters(level.wins, most, @all_or_nothing() else with_fewest)
}

// Results in which a win means first alone and a loss means below the top, if there are any. Only
// the opponent gains by the loss, so it has to be the one that passes the club, and the fewer wins
// the club has, the easier that is.
fn Trip.all_or_nothing(self) -> Scenario? {
  :possible(alone) = search(@won, @club, :alone) else return none
  if alone.wins >= wins_to_hold_off(@lost, @club, :at_least_level)[@opponent] { return none }

  others = @close_finish(alone, alone.wins, @opponent, :at_least_level)
  if others.finish(@won, @club) != :first_alone or others.finish(@lost, @club) != :below_top {
    panic("the results that make the game all or nothing failed their check")
  }

  others
}

// Changes a plan for `won` into results in which the club has `wins` other wins, and `rival` just
// keeps it from the goal after a loss. No other rival gains, so a win is as good as in the plan.
fn Trip.close_finish(self, plan: Plan, wins: Size, rival: TeamId, goal: Goal) -> Scenario {
  var others = plan.scenario
  _ = others.give_wins(@lost, @club, wins - plan.wins, against: _ => true)
  totals = others.totals(@lost)
  spoiling_total = totals[@club] - goal.lead + 1
  if totals[rival] < spoiling_total {
    others.lift(@lost, @club, rival, spoiling_total - totals[rival])
  }

  is_right = others.is_complete(@lost)
    and others.totals(@lost)[@club] == @lost.teams[@club].wins + wins
    and others.finish(@won, @club) != others.finish(@lost, @club)
  if not is_right {
    panic("the results that make the game matter failed their check")
  }

  others
}
