// The ordinary report: how well the club can still finish, and what that takes.
part of report

pub fn describe(league: League, club: TeamId, verdict: Verdict) -> Text {
  require club < league.teams.size
  proved require verdict.is_right(league, club)
  claim result.starts_with("{league.teams[club].name}: {true_answer(league, club)}.\n")

  report = Report { league, club }
  certain_alone = certain_wins(league, club, :alone)
  certain_level = certain_wins(league, club, :at_least_level)
  answer = short_answer(verdict, certain_alone == 0, certain_level == 0)

  // Otherwise a club could be both sure of a finish and out of the race.
  proof results_exist(league)
  prove answer == true_answer(league, club)

  headline = report.headline(answer)
  sections: List<Text> = match verdict {
    :out(rivals) => [
      headline,
      report.fewest_wins(alone: none, at_least_level: none),
      report.proof_against(:at_least_level, rivals),
    ]
    :level_at_best(tie, rivals) => [
      headline,
      report.fewest_wins(alone: none, at_least_level: tie.wins),
      report.wins_for_certain(certain_alone, certain_level),
      report.scenario("level at the top", tie),
      report.proof_against(:alone, rivals),
    ]
    :alone(plan, some(tie)) => [
      headline,
      report.fewest_wins(alone: plan.wins, at_least_level: tie.wins),
      report.wins_for_certain(certain_alone, certain_level),
      report.scenario("first alone", plan),
      report.scenario("level at the top", tie),
    ]
    :alone(plan, none) => [
      headline,
      report.fewest_wins(alone: plan.wins, at_least_level: plan.wins),
      report.wins_for_certain(certain_alone, certain_level),
      report.scenario("first alone", plan),
    ]
  }

  sections.join("\n")
}

fn Report.headline(self, answer: Str) -> Text {
  wins = counted(@league.teams[@club].wins, "win")
  games = counted(@league.games_left(@club), "game")
  "{@name(@club)}: {answer}.\n"
    + "With {wins} and {games} left, the club's best total is {@league.best_total(@club)}.\n"
}

fn Report.fewest_wins(self, alone: Size?, at_least_level: Size?) -> Text {
  proved require is_fewest(alone, @league, @club, :alone)
  proved require is_fewest(at_least_level, @league, @club, :at_least_level)

  "Fewest wins needed, {with_help}:\n" + @wins_table(alone, at_least_level)
}

fn Report.wins_for_certain(self, alone: Size?, at_least_level: Size?) -> Text {
  proved require is_certain(alone, @league, @club, :alone)
  proved require is_certain(at_least_level, @league, @club, :at_least_level)

  "Wins that make it certain, whatever the other results:\n" + @wins_table(alone, at_least_level)
}

fn Report.wins_table(self, alone: Size?, at_least_level: Size?) -> Text {
  indented_table(
    [
      ["To finish first alone", @needed(alone)],
      ["To finish at least level", @needed(at_least_level)],
    ],
    [],
  )
}

fn Report.scenario(self, finish: Str, plan: Plan) -> Text {
  proved require (finish == "first alone" and plan.is_cheapest(@league, @club, :alone))
    or (finish == "level at the top" and plan.is_cheapest_tie(@league, @club))

  "One way to finish {finish}, with {counted(plan.wins, "more win")}:\n"
    + "{@results(plan.scenario, if_none: "No games are left.")}\n{@final_table(plan.scenario)}"
}
