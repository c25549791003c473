// How many wins make a finish certain. It takes only one rival to spoil a finish, so this needs no
// flow: each rival can be looked at alone, in the results that suit it best.
import ./league { Goal, League, TeamId }
import ./scenario { Scenario }

// The fewest of its games that the club has to win to be sure of the goal, whichever they are, or
// none if even all of them aren't enough.
pub fn certain_wins(league: League, club: TeamId, goal: Goal) -> Size? {
  require club < league.teams.size

  wins = wins_to_hold_off(league, club, goal).max() else panic("the club is one of the teams")
  if wins <= league.games_left(club) { wins } else { none }
}

// For each rival, the fewest wins with which it can't keep the club from the goal. That may be more
// games than the club has left. The club's own entry is 0.
pub fn wins_to_hold_off(league: League, club: TeamId, goal: Goal) -> List<Size> {
  require club < league.teams.size

  best_totals = league.best_totals()
  meetings = league.games_against(club)
  games_left = league.games_left(club)
  List.filled_by(league.teams.size, rival => {
    gap = best_totals[rival] + goal.lead - league.teams[club].wins
    if rival == club { 0 } else { wins_to_close(gap, elsewhere: games_left - meetings[rival]) }
  })
}

// At worst, the club wins its games `elsewhere` first, and each of those closes the gap by one.
// Further wins have to be against the rival, and close it by two.
fn wins_to_close(gap: Int, elsewhere: Int) -> Size {
  if gap <= elsewhere { max(gap, 0) } else { elsewhere + (gap - elsewhere).ceil_div(2) }
}

pub spec fn is_sure(league: League, club: TeamId, goal: Goal) -> Bool {
  every scenario: Scenario {
    if scenario.settles(league) { scenario.reaches(league, club, goal) }
  }
}
