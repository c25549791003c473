// The ordinary report: how well the club can still finish, and what that takes.
part of report

pub fn describe(league: League, club: TeamId, verdict: Verdict) -> Text {
  require club < league.teams.size
  proved require verdict.is_right(league, club)
  claim result.starts_with("{league.teams[club].name}: {true_answer(league, club)}.\n")

  report = Report { league, club }
  outlook = Outlook.of(league, club, verdict)
  var sections: List<Text> = [
    report.headline(outlook.answer),
    report.fewest_wins(verdict.fewest_wins(:alone), verdict.fewest_wins(:at_least_level)),
  ]

  if verdict is not :out(_) {
    sections.push(report.wins_for_certain(outlook.certain_alone, outlook.certain_level))
  }

  if verdict is :alone(plan, _) { sections.push(report.scenario("first alone", plan)) }
  if verdict is :level_at_best(tie, _) | :alone(_, some(tie)) {
    sections.push(report.scenario("level at the top", tie))
  }

  match verdict {
    :out(rivals) => sections.push(report.full_proof(:at_least_level, rivals))
    :level_at_best(_, rivals) => sections.push(report.full_proof(:alone, rivals))
    :alone(_, _) => {}
  }

  sections.join("\n")
}

fn Report.headline(self, answer: Str) -> Text {
  wins = counted(@league.teams[@club].wins, "win")
  games = counted(@league.games_left(@club), "game")
  "{@name(@club)}: {answer}.\n"
    + "With {wins} and {games} left, the club's best total is {@league.best_total(@club)}.\n"
}

fn Report.fewest_wins(self, alone: Size?, at_least_level: Size?) -> Text {
  proved require is_fewest(alone, @league, @club, :alone)
  proved require is_fewest(at_least_level, @league, @club, :at_least_level)

  "Fewest wins needed, {with_help}:\n" + @wins_table(alone, at_least_level)
}

fn Report.wins_for_certain(self, alone: Size?, at_least_level: Size?) -> Text {
  proved require is_certain(alone, @league, @club, :alone)
  proved require is_certain(at_least_level, @league, @club, :at_least_level)

  "Wins that make it certain, whatever the other results:\n" + @wins_table(alone, at_least_level)
}

fn Report.wins_table(self, alone: Size?, at_least_level: Size?) -> Text {
  indented_table(
    [
      ["To finish first alone", @needed(alone)],
      ["To finish at least level", @needed(at_least_level)],
    ],
    [],
  )
}

fn Report.scenario(self, finish: Str, plan: Plan) -> Text {
  proved require (finish == "first alone" and plan.is_cheapest(@league, @club, :alone))
    or (finish == "level at the top" and plan.is_cheapest_tie(@league, @club))

  "One way to finish {finish}, with {counted(plan.wins, "more win")}:\n"
    + "{@results(plan.scenario, if_none: "No games are left.")}\n{@final_table(plan.scenario)}"
}
