// How many wins make a finish certain. It takes only one rival to spoil a finish, so this needs no
// flow: each rival can be looked at alone, in the results that suit it best.
part proofs/certainty

import ./league { Goal, League, Series, TeamId, games_between }
import ./scenario { Scenario, Score, wins_fit_in_games, wins_in_first }

// The fewest of its games that the club has to win to be sure of the goal, whichever they are, or
// none if even all of them aren't enough.
pub fn certain_wins(league: League, club: TeamId, goal: Goal) -> Size? {
  require club < league.teams.size
  claim is_certain(result, league, club, goal)
  claim (result == 0) == is_sure(league, club, goal)
  claim if result == 0 and goal == :alone { league.keeps_rivals_below(league.wins_of(club), club) }

  to_hold_off = wins_to_hold_off(league, club, goal)
  chaser = to_hold_off.find_max_by(wins => wins) else panic("the club is one of the teams")
  wins = to_hold_off[chaser]
  proof enough_wins_are_safe(league, club, goal, wins)
  prove every fewer in 0..min(wins, league.games_to_play(club) + 1) {
    can_fall_short(league, club, goal, fewer)
  } by {
    rival_can_spoil(league, club, chaser, goal, fewer)
  }

  if wins <= league.games_left(club) { wins } else { none }
}

// For each rival, the fewest wins with which it can't keep the club from the goal. That may be more
// games than the club has left. The club's own entry is 0.
pub fn wins_to_hold_off(league: League, club: TeamId, goal: Goal) -> List<Size> {
  require club < league.teams.size
  claim result.size == league.teams.size, result[club] == 0
  claim every rival in 0..result.size {
    rival == club
      or (holds_off(league, club, rival, goal, result[rival])
        and (result[rival] == 0 or not holds_off(league, club, rival, goal, result[rival] - 1)))
  }

  best_totals = league.best_totals()
  meetings = league.games_against(club)
  games_left = league.games_left(club)
  List.filled_by(league.teams.size, rival => {
    gap = best_totals[rival] + goal.lead - league.teams[club].wins
    if rival == club { 0 } else { wins_to_close(gap, elsewhere: games_left - meetings[rival]) }
  })
}

// At worst, the club wins its games `elsewhere` first, and each of those closes the gap by one.
// Further wins have to be against the rival, and close it by two.
fn wins_to_close(gap: Int, elsewhere: Int) -> Size {
  if gap <= elsewhere { max(gap, 0) } else { elsewhere + (gap - elsewhere).ceil_div(2) }
}

pub spec fn is_sure(league: League, club: TeamId, goal: Goal) -> Bool {
  every scenario: Scenario {
    if scenario.settles(league) { scenario.reaches(league, club, goal) }
  }
}

// That many wins guarantee the goal, and no smaller number does. With none, no number does.
pub spec fn is_certain(wins: Size?, league: League, club: TeamId, goal: Goal) -> Bool {
  games = league.games_to_play(club)
  match wins {
    some(count) => count <= games
      and guarantees(league, club, goal, count)
      and every fewer in 0..count { can_fall_short(league, club, goal, fewer) }
    none => every count in 0..=games { can_fall_short(league, club, goal, count) }
  }
}

pub spec fn guarantees(league: League, club: TeamId, goal: Goal, wins: Int) -> Bool {
  every scenario: Scenario {
    if scenario.settles(league) and scenario.new_wins(league, club) >= wins {
      scenario.reaches(league, club, goal)
    }
  }
}

pub spec fn can_fall_short(league: League, club: TeamId, goal: Goal, wins: Int) -> Bool {
  any scenario: Scenario {
    scenario.settles(league)
      and scenario.new_wins(league, club) == wins
      and not scenario.reaches(league, club, goal)
  }
}

// Whether the rival's highest total, when the club wins that many, lets the club reach the goal.
pub spec fn holds_off(league: League, club: TeamId, rival: Int, goal: Goal, wins: Int) -> Bool {
  league.wins_of(rival) + most_new_wins(league, club, rival, wins) + goal.lead
    <= league.wins_of(club) + wins
}

// A rival can win all its games, but for those of the club's wins that don't fit elsewhere.
pub spec fn most_new_wins(league: League, club: TeamId, rival: Int, club_wins: Int) -> Int {
  elsewhere = league.games_to_play(club) - games_between(league.schedule, club, rival)
  league.games_to_play(rival) - max(club_wins - elsewhere, 0)
}
