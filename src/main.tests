// Helpers that run the real main on a simulated machine, and the tests of the command as a whole.
// The tests of each topic are in command/.
import server/scenarios { CommandResult, run_command, start_command, write_file }

pub const river: [u8] = embed "../examples/river.txt"
const readme: [u8] = embed "../README.md"

pub const two_teams = "[standings]\nOtters: 12\nHerons: 13\n[games]\n"

pub const missing_heading = "the heading [games] is missing: "
  + "list the remaining games under it, or leave it empty if none are left"

pub fn with_tool(scene: fn()) {
  scenarios.run(main, autostart: false, files: [("river", river.utf8_lossy())], scene)
}

// The file is on standard input, unless it's given a name to be saved under.
fn expect_result(arguments: Str, file: [u8], saved_as: Str?, expected: CommandResult) {
  with_tool(() => {
    if saved_as is some(name) {
      write_file(name, file)
      expect run_command(arguments) == expected
    } else {
      expect run_command(arguments, input: file) == expected
    }
  })
}

pub fn expect_report(arguments: Str, file: [u8], printed: Str, saved_as: Str? = none) {
  expect_result(arguments, file, saved_as, CommandResult { stdout: "{printed}\n" })
}

pub fn expect_refusal(
  arguments: Str,
  file: [u8],
  message: Str,
  saved_as: Str? = none,
  exit_code: u8 = 1,
) {
  expect_result(arguments, file, saved_as, CommandResult { exit_code, stderr: "race: {message}\n" })
}

pub fn expect_wrong_command_line(arguments: Str, hint: Str) {
  with_tool(() => {
    ran = run_command(arguments)
    expect ran.exit_code == 2 and ran.stdout == "" and ran.stderr.contains(hint)
  })
}

// For tests with drawn inputs, this skips the machine. A mistake gives "refused: " and its message.
pub fn reply(club: Str, file: Str, trip_to: Str? = none, is_brief: Bool = false) -> Text {
  answer(club, file, trip_to, is_brief) catch failure { "refused: {failure.message}" }
}

test "the README's examples are all that the command prints" with scenarios {
  (club, options) = each(("Voles", ""), ("Otters", " --trip Herons"), ("Voles", " --brief"))
  command = "$ out/race {club} examples/river.txt{options}\n"
  (_, some(rest)) =
    readme.utf8_lossy().cut_text(command) else panic("the README has lost its example")
  var shown = ""
  for line in rest.lines() {
    if not (line.is_empty() or line.starts_with("    ")) { break }
    shown.add("{line.trim_prefix("    ")}\n")
  }

  expect_report("{club} river{options}", "", shown.trim_end())
}

test "the help explains the file, the wins that are certain, the trip and --brief" with scenarios {
  words = each("[standings]\n", "certain", "--trip OPPONENT", "matter", "--brief")
  with_tool(() => { expect run_command("--help").stdout.contains(words) })
}

test "no club is a wrong command line" with scenarios {
  expect_wrong_command_line("", hint: "TEAM")
}

test "the league can come from standard input" with scenarios {
  with_tool(() => {
    expect run_command("Otters", input: river.utf8_lossy()) == run_command("Otters river")
    expect run_command("Otters -", input: river.utf8_lossy()) == run_command("Otters river")
  })
}

test "a reader that goes away ends the tool with 141" with scenarios {
  with_tool(() => {
    process = start_command("Otters river")
    process.close_output()
    expect process.wait_for_exit(1m) == 141
  })
}
