// The game that the fans would travel to, as the two leagues that it could leave behind.
import ./league { League, TeamId }

// `won` and `lost` have the same games left, so one scenario for those plays out in both.
pub data Trip { club: TeamId, opponent: TeamId, won: League, lost: League }

// Takes a game from the last series in which the two have any left, if there is one.
pub fn Trip.of(league: League, club: TeamId, opponent: TeamId) -> Trip? {
  at = try league.schedule.find_last_where(series => series.has_game_between(club, opponent))
  Trip { club, opponent, won: league.after(at, club), lost: league.after(at, opponent) }
}
