// Why `most_new_wins` is exact: no results give a rival more, and some give it just that many.
part of certainty

pub proof fn enough_wins_are_safe(league: League, club: TeamId, goal: Goal, wins: Int) {
  require club < league.teams.size
  require every rival in 0..league.teams.size {
    rival == club or holds_off(league, club, rival, goal, wins)
  }

  claim guarantees(league, club, goal, wins)

  prove every scenario: Scenario {
    if scenario.settles(league) and scenario.new_wins(league, club) >= wins {
      scenario.reaches(league, club, goal)
    }
  } by {
    prove every rival in 0..league.teams.size {
      rival == club or scenario.total(league, rival) + goal.lead <= scenario.total(league, club)
    } by {
      if rival != club { rival_is_capped(league, scenario, club, rival) }
    }
  }
}

pub proof fn rival_is_capped(league: League, scenario: Scenario, club: TeamId, rival: TeamId) {
  require scenario.settles(league), rival != club
  claim scenario.new_wins(league, rival)
    <= most_new_wins(league, club, rival, scenario.new_wins(league, club))

  wins_fit_in_games(league, scenario, rival, league.schedule.size)
}

proof fn rival_can_spoil(league: League, club: TeamId, rival: TeamId, goal: Goal, wins: Int) {
  require club < league.teams.size, rival < league.teams.size, rival != club
  require 0 <= wins <= league.games_to_play(club), not holds_off(league, club, rival, goal, wins)
  claim can_fall_short(league, club, goal, wins)

  spec size = league.schedule.size
  spec elsewhere = min(wins, games_elsewhere(league.schedule, club, rival))
  spec worst = Worst { club, rival, elsewhere, against: wins - elsewhere }
  spec scenario = Scenario { scores: range_list(0, size).map(at => worst.score(league, at)) }
  worst_adds_up(league, scenario, worst, size)
}

pub proof fn results_exist(league: League) {
  claim any scenario: Scenario { scenario.settles(league) }

  spec scores = league.schedule.map(series => Score { home_wins: series.games, away_wins: 0 })
  prove Scenario { scores }.settles(league)
}

// The club wins its first games `elsewhere`, and its first games `against` the rival, and loses the
// rest. The rival wins all of its other games.
spec data Worst { club: TeamId, rival: TeamId, elsewhere: Int, against: Int }

spec fn games_elsewhere(schedule: [Series], club: TeamId, rival: TeamId) -> Int {
  schedule.sum(series => series.games_of(club)) - games_between(schedule, club, rival)
}

spec fn Worst.score(self, league: League, at: Int) -> Score {
  series = league.schedule.get(at) else return Score { home_wins: 0, away_wins: 0 }
  owed = if series.is_between(@club, @rival) {
    @against - games_between(league.schedule[..at], @club, @rival)
  } else {
    @elsewhere - games_elsewhere(league.schedule[..at], @club, @rival)
  }

  club_wins = min(max(owed, 0), series.games)
  home_wins = if series.home == @club {
    club_wins
  } else if series.away == @club {
    series.games - club_wins
  } else if series.home == @rival {
    series.games
  } else {
    0
  }

  Score { home_wins: u32(home_wins), away_wins: u32(series.games - home_wins) }
}

proof fn worst_adds_up(league: League, scenario: Scenario, worst: Worst, count: Int) {
  require worst.rival != worst.club, worst.elsewhere >= 0, worst.against >= 0
  require 0 <= count <= league.schedule.size, scenario.scores.size == league.schedule.size
  require every at, score in scenario.scores { score == worst.score(league, at) }

  spec first = league.schedule[..count]
  spec meetings = games_between(first, worst.club, worst.rival)
  spec others = games_elsewhere(first, worst.club, worst.rival)
  claim meetings >= 0, others >= 0
  claim wins_in_first(league.schedule, scenario.scores, count, worst.club)
    == min(worst.elsewhere, others) + min(worst.against, meetings)
  claim wins_in_first(league.schedule, scenario.scores, count, worst.rival)
    == first.sum(series => series.games_of(worst.rival)) - min(worst.against, meetings)

  decreases count

  if count > 0 { worst_adds_up(league, scenario, worst, count - 1) }
}
