// A league without draws, part of the way through its season.

// The most remaining games that a league can have, since the flow's capacities are 32 bits wide.
pub const max_games = 4_294_967_295

// A team's position in its league's list of teams.
pub type TeamId = Size

// A file gives a team up to 32 bits of wins, and it can go on to win all the games that are left.
pub type Wins = Int where 0 <= it <= 2 * max_games

pub data Team { name: Text, wins: Wins }

// Games that two teams still have to play against each other.
pub data Series { home: TeamId, away: TeamId, games: u32 } where home != away

pub data League { teams: List<Team>, schedule: List<Series> }
  where every series in schedule { series.home < teams.size and series.away < teams.size },
    schedule.sum(series => i128(series.games)) <= max_games

pub spec fn League.wins_of(self, team: Int) -> Int { @teams.get(team)?.wins else 0 }

// The claims' own count of a team's remaining games, so that a slip in the code's breaks a proof.
pub spec fn League.games_to_play(self, team: Int) -> Int {
  @schedule.sum(series => if series.home == team or series.away == team { series.games } else { 0 })
}

pub spec fn games_between(schedule: [Series], one: Int, other: Int) -> Int {
  schedule.sum(series => if series.is_between(one, other) { series.games } else { 0 })
}

pub spec fn Series.is_between(self, one: Int, other: Int) -> Bool {
  (@home == one and @away == other) or (@home == other and @away == one)
}

pub fn Series.games_of(self, team: TeamId) -> Int {
  if @home == team or @away == team { @games } else { 0 }
}

pub fn Series.has_game_between(self, one: TeamId, other: TeamId) -> Bool {
  @games > 0 and ((@home == one and @away == other) or (@home == other and @away == one))
}

pub fn League.games_left(self, team: TeamId) -> Int {
  claim result >= 0
  claim result == @games_to_play(team)

  @schedule.sum(series => series.games_of(team))
}

// What a team ends with if it wins all of its remaining games.
pub fn League.best_total(self, team: TeamId) -> Int {
  claim result == @wins_of(team) + @games_to_play(team)

  @teams[team].wins + @games_left(team)
}

// Every team's best total, in one pass over the schedule.
pub fn League.best_totals(self) -> List<Int> {
  claim result.size == @teams.size
  claim every team in 0..result.size { result[team] == @wins_of(team) + @games_to_play(team) }

  var totals = @teams.map(team => Int(team.wins))
  for series in @schedule {
    totals[series.home] += series.games
    totals[series.away] += series.games
  }

  totals
}

// The highest best total of any team but the club.
pub fn League.best_of_rivals(self, club: TeamId) -> Int {
  require club < @teams.size
  claim @is_best_of_rivals(result, club)

  var totals = @best_totals()
  _ = totals.remove(club)
  totals.max() else panic("the club has a rival")
}

pub spec fn League.is_best_of_rivals(self, total: Int, club: TeamId) -> Bool {
  @keeps_rivals_below(total + 1, club) and not @keeps_rivals_below(total, club)
}

pub spec fn League.keeps_rivals_below(self, total: Int, club: TeamId) -> Bool {
  every rival in 0..@teams.size {
    rival == club or @wins_of(rival) + @games_to_play(rival) < total
  }
}

// How many games each team has left against the club.
pub fn League.games_against(self, club: TeamId) -> List<Int> {
  claim result.size == @teams.size
  claim every team in 0..result.size { result[team] == games_between(@schedule, club, team) }

  var games = List.filled(@teams.size, 0)
  for series in @schedule {
    if series.home == club { games[series.away] += series.games }
    if series.away == club { games[series.home] += series.games }
  }

  games
}

// The league once `winner` has won a game of the series at `at`.
pub fn League.after(self, at: Size, winner: TeamId) -> League {
  require at < @schedule.size, @schedule[at].games_of(winner) > 0
  claim result.is_after(self, at, winner)

  var teams = @teams, schedule = @schedule
  teams[winner].wins += 1
  schedule[at].games -= 1
  League { teams, schedule }
}

// The winner has one more win, that series has one game fewer, and nothing else has changed.
pub spec fn League.is_after(self, before: League, at: Int, winner: TeamId) -> Bool {
  @teams.size == before.teams.size
    and @schedule.size == before.schedule.size
    and every team in 0..@teams.size {
      @teams[team].name == before.teams[team].name
        and @wins_of(team) == before.wins_of(team) + (if team == winner { 1 } else { 0 })
    }
    and every i, series in @schedule {
      series.home == before.schedule[i].home
        and series.away == before.schedule[i].away
        and series.games == before.schedule[i].games - (if i == at { 1 } else { 0 })
    }
}

// A way to finish first. `lead` is how far ahead of every rival the club has to end, at least.
pub table Goal   | lead: Int {
  at_least_level | 0
  alone          | 1
}
