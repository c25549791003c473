// The line that --brief prints in place of the ordinary report.
part of report

// The gist of the report, in one line. It says a plain "first" only where it makes no difference
// whether a tie counts as that.
pub fn summarize(league: League, club: TeamId, verdict: Verdict) -> Text {
  require club < league.teams.size
  proved require verdict.is_right(league, club)

  spec name = league.teams[club].name
  claim every level: Size, alone: Size? {
    if is_fewest(level, league, club, :at_least_level) and is_fewest(alone, league, club, :alone) {
      result == "{name}: {true_gist(league, club, level, alone)}.\n"
    }
  }

  spec best = league.wins_of(club) + league.games_to_play(club)
  claim if not is_possible(league, club, :at_least_level) {
    result.starts_with(
      "{name}: out of the race, with {best} {if best == 1 { "win" } else { "wins" }} at best. "
    )
  }

  report = Report { league, club }
  outlook = Outlook.of(league, club, verdict)
  answer = outlook.answer
  gist: Text = match verdict {
    :out(rivals) => "out of the race, with {counted(league.best_total(club), "win")} at best. "
      + report.brief_proof(rivals)
    :level_at_best(_, _) if outlook.is_sure_level() => answer
    :level_at_best(tie, _) => "{answer}. Fewest wins needed, {with_help}: {report.needed(tie.wins)}"
    :alone(_, _) if outlook.is_sure_alone() => "sure to finish first"
    :alone(plan, _) if outlook.is_sure_level() =>
      "{answer}. Fewest wins needed to finish alone, {with_help}: {report.needed(plan.wins)}"
    :alone(plan, some(tie)) =>
      "{answer}. Fewest wins needed, {with_help}: {report.needed(plan.wins)}, "
        + "or {report.needed(tie.wins)} to finish level"
    :alone(plan, none) =>
      "can still finish first. Fewest wins needed, {with_help}: {report.needed(plan.wins)}"
  }

  "{report.name(club)}: {gist}.\n"
}

// What a club that's still in the race has to be told, given the fewest wins for each finish.
spec fn true_gist(league: League, club: TeamId, level: Int, alone: Size?) -> Str {
  answer = true_answer(league, club)
  games = league.games_to_play(club)
  is_sure_level = is_sure(league, club, :at_least_level)
  condition = "if the other results go the club's way"
  match alone {
    none if is_sure_level => answer
    none => "{answer}. Fewest wins needed, {condition}: {level} of {games}"
    some(_) if is_sure(league, club, :alone) => "sure to finish first"
    some(wins) if is_sure_level =>
      "{answer}. Fewest wins needed to finish alone, {condition}: {wins} of {games}"
    some(wins) if wins == level =>
      "can still finish first. Fewest wins needed, {condition}: {wins} of {games}"
    some(wins) => "{answer}. Fewest wins needed, {condition}: {wins} of {games}, "
      + "or {level} of {games} to finish level"
  }
}

// The proof that the club is out, as the second sentence of the brief line.
fn Report.brief_proof(self, rivals: Group) -> Text {
  require @club < @league.teams.size
  proved require proves_impossible(rivals, @league, @club, :at_least_level)

  spec members = rivals.members_below(@league.teams.size)
  spec total = members.sum(team => @league.wins_of(team)) + rivals.true_games_among(@league)
  claim if members is [leader] {
    result == "{@league.teams[leader].name} must finish with at least {@league.wins_of(leader)}"
  } else {
    result.ends_with(" must average at least {Average.of(total, members.size).text()}")
  }

  names = rivals.members().map(team => @league.teams[team].name)
  if names is [leader] {
    return "{leader} must finish with at least {rivals.wins(@league)}"
  }

  average = rivals.least_average(@league)
  listed = names.map(name => name_in_list(name))
  last = listed.size - 1
  "{listed[..last].join(", ")} and {listed[last]} must average at least {average.text()}"
}

// Without quotes, a name that has a comma or the word "and" would read as two.
fn name_in_list(name: Str) -> Text {
  shown = characters.visible(name)
  words =
    unicode.split_where(shown, char => char.is_space() or unicode.is_punctuation_or_symbol(char))
  if name.has(',') or words.any(word => word.equals_no_case_ascii("and")) {
    "\"{name}\""
  } else {
    name
  }
}
