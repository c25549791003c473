// race TEAM [FILE] [--trip OPPONENT] [--brief]
import cli
import io
import system
import ./characters
import ./input
import ./league { League, TeamId }
import ./report
import ./trip { Trip }
import ./verdict

// Decides whether a team can still finish first, and shows a scenario or a proof.
// Unless the team is out, it also gives the wins that make first place certain, whatever the other
// results, and says if the team is sure of it already.
//
// With --trip, it decides whether one game can still matter: whether winning it and losing it can
// give the club different finishes (first alone, level at the top or below the top).
//
// List each team's wins, and then the games left, with a count if there's more than one:
//
//   [standings]
//   Otters: 12
//   Red Kites: 14
//
//   [games]
//   Otters vs Red Kites: 3
//
// Arguments:
data Options {
  team: Text,             // the club to ask about, in quotes if its name has spaces
  file: cli.FileOrDash?,  // the league, which is read from standard input if this is left out
  trip: Text?,            // report on the last game that's listed against this team, home or away
  brief: Bool,            // print one line in place of the report, to post in a group chat
}

Options is cli.Cli { team as "TEAM", file as "FILE", trip as "--trip OPPONENT" }

table Trouble  | exit_code: u8 {
  bad_input    | 1
  read_failed  | 2
  write_failed | 3
}

data Failure { trouble: Trouble, message: Text }

fn answer(team: Str, bytes: [u8], trip_to: Str? = none, is_brief: Bool = false) -> Text {
  // Nobody gets a verdict from a file that doesn't say which games are left.
  claim if succeeds { input.has_games_heading(bytes) }

  // Nor from one that could have another league's teams in it.
  claim if succeeds { input.standings_heading_count(bytes) <= 1 }

  league = input.parse(bytes) catch mistake {
    message = match mistake {
      input.BadLine(line) => "line {line.number}: {line.problem.message()}"
      input.Omission(omission) => omission.message()
    }

    fail Failure { trouble: :bad_input, message }
  }

  club = team_named(league, team)
  if trip_to is some(name) {
    return answer_trip(league, club, team_named(league, name), is_brief)
  }

  decided = verdict.decide(league, club)
  if is_brief { return report.summarize(league, club, decided) }
  report.describe(league, club, decided)
}

fn answer_trip(league: League, club: TeamId, opponent: TeamId, is_brief: Bool) -> Text {
  trip = Trip.of(league, club, opponent) else {
    pair = "{league.teams[club].name} and {league.teams[opponent].name}"
    fail Failure { trouble: :bad_input, message: "no game is left between {pair}" }
  }

  stakes = trip.stakes(league)
  if is_brief { return report.summarize_trip(league, trip, stakes) }
  report.describe_trip(league, trip, stakes)
}

fn team_named(league: League, name: Str) -> TeamId {
  input.find_team(league, name) else {
    typed = characters.without_direction_marks(name)
    names = league.teams.map(known => known.name).join(", ")
    fail Failure { trouble: :bad_input, message: "\"{typed}\" isn't one of the teams: {names}" }
  }
}

fn run(options: Options) {
  bytes = io.reader_or_stdin(options.file?.path()).read_all() catch e {
    fail Failure { trouble: :read_failed, message: "{e}" }
  }

  text = answer(options.team, bytes, trip_to: options.trip, is_brief: options.brief)
  io.with_stdout(print => print(text)) catch e {
    fail Failure { trouble: :write_failed, message: "the output is incomplete: {e}" }
  }
}

fn main() -> u8 {
  options = cli.read<Options>("race") catch e { return cli.report(e) }
  run(options) catch failure {
    return io.report(failure.trouble.exit_code, "race: {system.unquoted_line(failure.message)}")
  }

  0
}
