// Why the results that aren't shown can't make the game matter.
part of trip

proof fn no_win_is_enough(trip: Trip) {
  require not is_possible(trip.won, trip.club, :at_least_level)
  claim every others: Scenario { not trip.matters_in(others) } by {
    // A loss never gives a better finish than a win, so it leaves the club below the top too.
    prove if others.reaches(trip.lost, trip.club, :at_least_level) {
      others.reaches(trip.won, trip.club, :at_least_level)
    }
  }
}

proof fn first_place_is_settled(trip: Trip, league: League) {
  require trip.is_in(league), league.keeps_rivals_below(league.wins_of(trip.club), trip.club)
  claim every others: Scenario { not trip.matters_in(others) } by {
    if others.settles(trip.lost) {
      prove every rival in 0..league.teams.size {
        rival == trip.club or others.total(trip.lost, rival) < league.wins_of(trip.club)
      } by {
        wins_fit_in_games(trip.lost, others, rival, league.schedule.size)
        if last_meeting(league, trip.club, trip.opponent) is some(at) {
          one_game_fewer(league, trip.lost, at, trip.opponent, rival, league.schedule.size)
        }
      }
    }
  }
}

proof fn one_game_fewer(
  before: League,
  after: League,
  at: Int,
  winner: TeamId,
  team: TeamId,
  count: Int,
) {
  require after.is_after(before, at, winner), 0 <= at < before.schedule.size
  require 0 <= count <= before.schedule.size

  spec has_played =
    at < count and (before.schedule[at].home == team or before.schedule[at].away == team)
  claim after.schedule[..count].sum(series => series.games_of(team))
    == before.schedule[..count].sum(series => series.games_of(team))
      - (if has_played { 1 } else { 0 })

  decreases count

  if count > 0 { one_game_fewer(before, after, at, winner, team, count - 1) }
}

proof fn wins_are_in_range(trip: Trip, fewest: Int, safe: Int) {
  require needs_at_least(trip.won, trip.club, :at_least_level, fewest)
  require every rival in 0..trip.lost.teams.size {
    rival == trip.club or holds_off(trip.lost, trip.club, rival, :alone, safe)
  }

  claim every others: Scenario {
    if trip.matters_in(others) {
      fewest
        <= others.new_wins(trip.won, trip.club)
        <= min(safe - 1, trip.lost.games_to_play(trip.club))
    }
  } by {
    enough_wins_are_safe(trip.lost, trip.club, :alone, safe)
  }
}

proof fn opponent_must_pass(trip: Trip, fewest: Int) {
  require needs_at_least(trip.won, trip.club, :alone, fewest)
  claim every others: Scenario {
    if trip.is_all_or_nothing(others) {
      not holds_off(trip.lost, trip.club, trip.opponent, :at_least_level, fewest)
    }
  } by {
    rival_is_capped(trip.lost, others, trip.club, trip.opponent)
  }
}
