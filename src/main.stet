// race TEAM [FILE]
import cli
import io
import system
import ./input
import ./report
import ./verdict

// Decides whether a team can still finish first, and shows a scenario or a proof.
//
// List each team's wins, and then the games left, with a count if there's more than one:
//
//   [standings]
//   Otters: 12
//   Red Kites: 14
//
//   [games]
//   Otters vs Red Kites: 3
//
// Arguments:
data Options {
  team: Text,             // the club to ask about, in quotes if its name has spaces
  file: cli.FileOrDash?,  // the league, which is read from standard input if this is left out
}

Options is cli.Cli { team as "TEAM", file as "FILE" }

table Trouble  | exit_code: u8 {
  bad_input    | 1
  read_failed  | 2
  write_failed | 3
}

data Failure { trouble: Trouble, message: Text }

fn answer(team: Str, bytes: [u8]) -> Text {
  // Nobody gets a verdict from a file that doesn't say which games are left.
  claim if succeeds { input.has_games_heading(bytes) }

  league = input.parse(bytes) catch mistake {
    message = match mistake {
      input.BadLine(line) => "line {line.number}: {line.problem.message()}"
      input.Omission(omission) => omission.message()
    }

    fail Failure { trouble: :bad_input, message }
  }

  club = input.find_team(league, team) else {
    names = league.teams.map(known => known.name).join(", ")
    fail Failure { trouble: :bad_input, message: "\"{team}\" isn't one of the teams: {names}" }
  }

  report.describe(league, club, verdict.decide(league, club))
}

fn run(options: Options) {
  bytes = io.reader_or_stdin(options.file?.path()).read_all() catch e {
    fail Failure { trouble: :read_failed, message: "{e}" }
  }

  text = answer(options.team, bytes)
  io.with_stdout(print => print(text)) catch e {
    fail Failure { trouble: :write_failed, message: "the output is incomplete: {e}" }
  }
}

fn main() -> u8 {
  options = cli.read<Options>("race") catch e { return cli.report(e) }
  run(options) catch failure {
    return io.report(failure.trouble.exit_code, "race: {system.unquoted_line(failure.message)}")
  }

  0
}
