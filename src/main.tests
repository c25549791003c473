// These tests run the real main on a simulated machine.
import server/scenarios { CommandResult, run_command, start_command }

const river: [u8] = embed "../examples/river.txt"

fn with_tool(scene: fn()) {
  scenarios.run(main, autostart: false, files: [("river", river.utf8_lossy())], scene)
}

test "each verdict is an answer, and exits with 0" with scenarios {
  (team, headline) = each(
    ("otters", "Otters: can still finish first alone."),
    ("Badgers", "Badgers: can still finish level at the top, but not first alone."),
    ("VOLES", "Voles: out of the race, and can't even finish level at the top."),
  )
  with_tool(() => {
    ran = run_command("{team} river")
    expect ran.exit_code == 0 and ran.stderr == "" and ran.stdout.lines()[0] == headline
  })
}

test "the league can come from standard input" with scenarios {
  with_tool(() => {
    expect run_command("Otters", input: river.utf8_lossy()) == run_command("Otters river")
    expect run_command("Otters -", input: river.utf8_lossy()) == run_command("Otters river")
  })
}

fn refusal(exit_code: u8, message: Str) -> CommandResult {
  CommandResult { exit_code, stderr: "race: {message}\n" }
}

test "a mistake is named, and no verdict is given" with scenarios {
  with_tool(() => {
    expect run_command("Moles river")
      == refusal(1, `"Moles" isn't one of the teams: Herons, Red Kites, Otters, Badgers, Voles`)
    expect run_command("A", input: "") == refusal(1, "there are no teams in the standings")
    expect run_command("A", input: "[standings]\nA: 1\n[games]\nA vs B")
      == refusal(1, `line 4: "B" isn't in the standings above`)
    expect run_command("A missing") == refusal(2, `"missing": no such file or folder`)
    expect run_command("").exit_code == 2
  })
}

test "the help shows how to write a league" with scenarios {
  with_tool(() => {
    expect run_command("--help").stdout.contains("[standings]\n")
  })
}

test "a reader that goes away ends the tool with 141" with scenarios {
  with_tool(() => {
    process = start_command("Otters river")
    process.close_output()
    expect process.wait_for_exit(1m) == 141
  })
}
