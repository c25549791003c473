// Decides how well a club can still finish, and with how few wins.
import ./flow
import ./league { Goal, League, TeamId }
import ./rivals { Group }
import ./scenario { Scenario, Target, wins_fit_in_games }
import ./shortening { shortened }

// The fewest of its remaining games that the club has to win, and results in which that's enough.
pub data Plan { wins: Size, scenario: Scenario }

pub type Verdict =
  | out(rivals: Group)
  | level_at_best(tie: Plan, rivals: Group)
  | alone(plan: Plan, tie: Plan?)  // `tie` is there if finishing level takes fewer wins.

pub spec fn Verdict.is_right(self, league: League, club: TeamId) -> Bool {
  match self {
    :out(rivals) => proves_impossible(rivals, league, club, :at_least_level)
    :level_at_best(tie, rivals) =>
      tie.is_cheapest_tie(league, club) and proves_impossible(rivals, league, club, :alone)
    :alone(plan, some(tie)) => plan.is_cheapest(league, club, :alone)
      and tie.is_cheapest_tie(league, club)
      and tie.wins < plan.wins
    :alone(plan, none) =>
      plan.is_cheapest(league, club, :alone) and plan.is_cheapest(league, club, :at_least_level)
  }
}

// The fewest of its games that the club has to win for the goal, or none if it's out of reach.
pub fn Verdict.fewest_wins(self, goal: Goal) -> Size? {
  match self {
    :out(_) => none
    :level_at_best(tie, _) => if goal == :at_least_level { tie.wins } else { none }
    :alone(_, some(tie)) if goal == :at_least_level => tie.wins
    :alone(plan, _) => plan.wins
  }
}

pub fn decide(league: League, club: TeamId) -> Verdict {
  require club < league.teams.size
  claim result.is_right(league, club)

  // The fans are never told to give up on a finish that some set of results would give them.
  claim every scenario: Scenario {
    if scenario.settles(league) {
      (if scenario.reaches(league, club, :at_least_level) { result is not :out(_) })
        and (if scenario.reaches(league, club, :alone) { result is :alone(_, _) })
    }
  }

  level = match search(league, club, :at_least_level) {
    :possible(plan) => plan
    :impossible(rivals) => return :out(rivals)
  }

  match search(league, club, :alone) {
    :possible(plan) => :alone(plan, if level.wins < plan.wins { level } else { none })
    :impossible(rivals) => :level_at_best(level, rivals)
  }
}

pub type Prospect = possible(Plan) | impossible(Group)

// Another win never hurts the club, so a binary search finds the fewest.
pub fn search(league: League, club: TeamId, goal: Goal) -> Prospect {
  require club < league.teams.size
  claim match result {
    :possible(plan) => plan.is_cheapest(league, club, goal)
    :impossible(rivals) => proves_impossible(rivals, league, club, goal)
  }

  win_all = Target { club, goal, wins: league.games_left(club) }
  var best = match flow.attempt(league, win_all) {
    :reached(scenario) => Plan { wins: win_all.wins, scenario }
    :blocked(rivals) => {
      prove every scenario: Scenario {
        if scenario.settles(league) { not scenario.reaches(league, club, goal) }
      } by {
        if scenario.settles(league) {
          // No scenario gives the club more wins than the target that was just blocked.
          wins_fit_in_games(league, scenario, club, league.schedule.size)
        }
      }

      return :impossible(shortened(rivals, league, win_all))
    }
  }

  var low = 0
  while low < best.wins {
    // The fewest wins that work are between `low` and `best.wins`.
    invariant best.works(league, club, goal), needs_at_least(league, club, goal, low)

    wins = (low + best.wins) / 2
    match flow.attempt(league, Target { club, goal, wins }) {
      :reached(scenario) => best = Plan { wins, scenario }
      :blocked(_) => low = wins + 1
    }
  }

  :possible(best)
}

spec fn Plan.works(self, league: League, club: TeamId, goal: Goal) -> Bool {
  @scenario.settles(league)
    and @scenario.new_wins(league, club) == @wins
    and @scenario.reaches(league, club, goal)
}

pub spec fn needs_at_least(league: League, club: TeamId, goal: Goal, wins: Int) -> Bool {
  every scenario: Scenario {
    if scenario.settles(league) and scenario.reaches(league, club, goal) {
      scenario.new_wins(league, club) >= wins
    }
  }
}

pub spec fn is_possible(league: League, club: TeamId, goal: Goal) -> Bool {
  any scenario: Scenario {
    scenario.settles(league) and scenario.reaches(league, club, goal)
  }
}

// That many wins can be enough, and fewer never are. With none, no number is enough.
pub spec fn is_fewest(wins: Size?, league: League, club: TeamId, goal: Goal) -> Bool {
  count = wins else return not is_possible(league, club, goal)
  any plan: Plan { plan.wins == count and plan.is_cheapest(league, club, goal) }
}

pub spec fn Plan.is_cheapest(self, league: League, club: TeamId, goal: Goal) -> Bool {
  @works(league, club, goal) and needs_at_least(league, club, goal, @wins)
}

pub spec fn Plan.is_cheapest_tie(self, league: League, club: TeamId) -> Bool {
  @is_cheapest(league, club, :at_least_level) and not @scenario.reaches(league, club, :alone)
}

// The group's average is too high for the club's best total, and no set of results reaches the
// goal.
pub spec fn proves_impossible(rivals: Group, league: League, club: TeamId, goal: Goal) -> Bool {
  rivals.outpaces(league, club, goal) and every scenario: Scenario {
    if scenario.settles(league) { not scenario.reaches(league, club, goal) }
  }
}
