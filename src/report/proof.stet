// The arithmetic that rules out a finish, as the ordinary report and the trip's both show it.
part of report

fn Report.full_proof(self, goal: Goal, rivals: Group) -> Text {
  require @club < @league.teams.size
  proved require proves_impossible(rivals, @league, @club, goal)
  proved require goal == :at_least_level or is_possible(@league, @club, :at_least_level)

  // While a tie is possible, the average can only match the club's best total.
  proof outpacing_is_enough(rivals, @league, @club, :at_least_level)

  (title, comparison) = match goal {
    :at_least_level => ("Why the club is out", "beats")
    :alone => ("Why the club can't finish first alone", "matches")
  }

  members = rivals.members()
  average = rivals.least_average(@league)
  conclusion = @conclusion(rivals, average.rounded_up(), comparison)
  if members is [leader] {
    return "{title}:\n  One rival, {@name(leader)}, already has {conclusion}"
  }

  total = average.total()
  "{title}:\n{indented_table(@sum_rows(rivals, total), [:left, :right])}\n"
    + "  These {members.size} rivals must average at least {division(total, members.size, average)}.\n"
    + "  So one of them reaches {conclusion}"
}

fn Report.sum_rows(self, rivals: Group, total: Int) -> List<List<Text>> {
  require rivals.is_member.size == @league.teams.size

  spec members = rivals.members_below(@league.teams.size)
  spec games = rivals.true_games_among(@league)
  proved require total == members.sum(team => @league.wins_of(team)) + games
  claim result.size == members.size + 2
  claim every i, team in members {
    result[i] == ["Wins so far for {@league.teams[team].name}", "{@league.wins_of(team)}"]
  }

  claim result[members.size][1] == "{games}", result[members.size + 1][1] == "{total}"

  var rows = List<List<Text>>()
  for team in rivals.members() {
    rows.push(["Wins so far for {@name(team)}", "{@league.teams[team].wins}"])
  }

  rows.push(["Games left among them", "{rivals.games_among_in_league(@league)}"])
  rows.push(["Their total, at least", "{total}"])
  rows
}

fn Report.conclusion(self, rivals: Group, wins: Int, comparison: Str) -> Text {
  spec members = rivals.members_below(@league.teams.size)
  spec total = members.sum(team => @league.wins_of(team)) + rivals.true_games_among(@league)
  proved require (wins - 1) * members.size < total <= wins * members.size

  spec best = @league.wins_of(@club) + @league.games_to_play(@club)
  proved require (comparison == "beats" and wins > best)
    or (comparison == "matches" and wins == best)

  "{counted(wins, "win")}, which {comparison} the club's best total of {@league.best_total(@club)}.\n"
}

fn division(total: Size, count: Size, average: Average) -> Text {
  proved require average.count == count, average.whole * count + average.remainder == total

  "{total} / {count} = {average.text()}"
}
