// Checks every line of a printed report against the league, as a doubting fan would. It calls none
// of the program's code.
import unicode
import ./league { League, Series }
import ./model { WinsNeeded, Window }

// Returns the fewest wins that the report gives. Its scenarios show that those are enough, but it
// takes a model to know that fewer aren't.
pub fn read_back(league: League, club: Size, report: Str) -> WinsNeeded {
  fan = Fan { league, club }
  blocks = report.split_text("\n\n").list()
  fewest = fan.read_wins(blocks[1], "Fewest wins needed, if the other results go the club's way:")
  certain = read_certain_wins(league, club, report)
  fan.check_headline(blocks[0], fewest, certain)
  fan.check_certain(certain.at_least_level, lead: 0)
  fan.check_certain(certain.alone, lead: 1)

  // Only a club that's out has its proof in place of the certain wins.
  is_out = fewest.at_least_level is none
  expect blocks[2].starts_with("Why the club is out:") == is_out

  var next = if is_out { 2 } else { 3 }
  if fewest.alone is some(wins) {
    totals = fan.replay(blocks[next], "first alone", wins)
    expect totals.count(total => total >= totals[club]) == 1
    fan.check_final_table(blocks[next + 1], totals)
    expect fewest.at_least_level is some(level_wins) and level_wins <= wins
    next += 2
  }

  if fewest.at_least_level is some(wins) and wins != fewest.alone {
    totals = fan.replay(blocks[next], "level at the top", wins)
    expect totals.max() == totals[club] and totals.count(total => total == totals[club]) > 1
    fan.check_final_table(blocks[next + 1], totals)
    next += 2
  }

  if fewest.alone is none {
    fan.check_proof(blocks[next..], is_out)
  } else {
    expect blocks.size == next
  }

  fewest
}

// A club that's out has no such block, and is certain of nothing.
pub fn read_certain_wins(league: League, club: Size, report: Str) -> WinsNeeded {
  blocks = report.split_text("\n\n").list()
  if blocks[2].starts_with("Why the club is out:") {
    return WinsNeeded { at_least_level: none, alone: none }
  }

  fan = Fan { league, club }
  fan.read_wins(blocks[2], "Wins that make it certain, whatever the other results:")
}

// Returns the range of other wins that a trip's report gives, or none if it says that the game
// can't matter. Its example or its reason shows which is so, but it takes a model to check the
// range.
pub fn read_back_trip(league: League, club: Size, opponent: Size, report: Str) -> Window? {
  fan = Fan { league, club }
  blocks = report.split_text("\n\n").list()
  game = "{fan.name(club)}: the game against {fan.name(opponent)}"
  if blocks[0] == "{game} can't matter." {
    if blocks[1].starts_with("Why the club is out") {
      fan.check_proof(blocks[1..], is_out: true)
    } else {
      fan.check_first_place(blocks[1..])
    }

    return none
  }

  expect blocks[0] == "{game} can still matter." and blocks.size == 5
  others = model.without_trip(league, club, opponent) else panic("no game is left")
  traveler = Fan { league: others, club }
  window = traveler.read_window(blocks[1])

  expect blocks[2].lines()[0] == "One way for it to matter:"
  totals = traveler.add_up(blocks[2].lines()[1..], if_none: "No other games are left.")
  expect window.fewest <= totals[club] - fan.wins(club) <= window.most

  if_won = fan.read_ending(blocks[3], "wins", model.with_win(totals, club))
  if_lost = fan.read_ending(blocks[4], "loses", model.with_win(totals, opponent))
  expect if_won != if_lost
  window
}

// Retypes the gist of a report by hand, so every number, what it assumes and every rival is copied
// from its text.
pub fn retype(club_name: Str, report: Str) -> Text {
  blocks = report.split_text("\n\n").list()
  headline = blocks[0].lines()[0]
  condition = after(blocks[1].lines()[0], "Fewest wins needed")
  alone = cells(blocks[1].lines()[1])[1]
  level = cells(blocks[1].lines()[2])[1]
  match headline.trim_prefix("{club_name}: ") {
    "sure to finish first alone." => "{club_name}: sure to finish first.\n"
    "sure to finish level at the top, but not first alone." => "{headline}\n"
    "sure to finish at least level, and can still finish first alone." =>
      "{headline} Fewest wins needed to finish alone{condition} {alone}.\n"
    "can still finish first alone." if alone == level =>
      "{club_name}: can still finish first. Fewest wins needed{condition} {alone}.\n"
    "can still finish first alone." =>
      "{headline} Fewest wins needed{condition} {alone}, or {level} to finish level.\n"
    "can still finish level at the top, but not first alone." =>
      "{headline} Fewest wins needed{condition} {level}.\n"
    else => {
      best = plural(leading_number(after(blocks[0], "best total is ")), "win")
      "{club_name}: out of the race, with {best} at best. {retype_proof(blocks[2..])}\n"
    }
  }
}

fn retype_proof(blocks: [Str]) -> Text {
  if blocks is [reason] {
    rival = after(reason, "One rival, ").cut_text(", already has").0
    return "{rival} must finish with at least {leading_number(after(reason, "already has "))}."
  }

  rows = blocks[0].lines().filter(row => row.starts_with("  Wins so far for "))
  var names = ""
  for i, row in rows {
    if i > 0 {
      names.add(if i == rows.size - 1 { " and " } else { ", " })
    }

    name = after(cells(row)[0], "Wins so far for ")
    names.add(if needs_quotes(name) { "\"{name}\"" } else { name })
  }

  "{names} must average at least {after(blocks[1].lines()[0], " = ")}"
}

// Punctuation sets off "and" as a space does, and an invisible character doesn't.
fn needs_quotes(name: Str) -> Bool {
  var spaced = " "
  for char in name.lower_ascii().chars {
    if unicode.is_default_ignorable(char) { continue }
    spaced.push_char(if unicode.is_punctuation_or_symbol(char) { ' ' } else { char })
  }

  name.has(',') or "{spaced} ".contains(" and ")
}

fn after(text: Str, words: Str) -> Text {
  text.cut_text(words).1 else panic("expected those words")
}

type Fan { league: read League, club: Size }

fn Fan.name(self, team: Size) -> Str { @league.teams[team].name }

fn Fan.wins(self, team: Size) -> Int { @league.teams[team].wins }

fn Fan.team_named(self, name: Str) -> Size {
  @league.teams.find_where(team => team.name == name) else panic("no such team")
}

fn Fan.games_left(self) -> Int {
  @league.schedule
    .filter(series => series.home == @club or series.away == @club)
    .sum(series => Int(series.games))
}

fn Fan.best_total(self) -> Int { @wins(@club) + @games_left() }

fn Fan.check_headline(self, block: Str, fewest: WinsNeeded, certain: WinsNeeded) {
  answer = if certain.alone == 0 {
    "sure to finish first alone"
  } else if certain.at_least_level == 0 and fewest.alone is not none {
    "sure to finish at least level, and can still finish first alone"
  } else if certain.at_least_level == 0 {
    "sure to finish level at the top, but not first alone"
  } else if fewest.alone is not none {
    "can still finish first alone"
  } else if fewest.at_least_level is not none {
    "can still finish level at the top, but not first alone"
  } else {
    "out of the race, and can't even finish level at the top"
  }

  expect block
    == "{@name(@club)}: {answer}.\n"
      + "With {plural(@wins(@club), "win")} and {plural(@games_left(), "game")} left, "
      + "the club's best total is {@best_total()}."
}

fn Fan.read_wins(self, block: Str, expected_title: Str) -> WinsNeeded {
  [title, alone, level] = block.lines() else panic("expected a title and two rows")
  expect title == expected_title
  WinsNeeded {
    at_least_level: @read_needed(level, "To finish at least level"),
    alone: @read_needed(alone, "To finish first alone"),
  }
}

fn Fan.read_needed(self, row: Str, label: Str) -> Int? {
  if cells(row) == [label, "no number is enough"] { return none }
  wins = leading_number(cells(row)[1])
  expect cells(row) == [label, "{wins} of {@games_left()}"]
  wins
}

// That many wins leave the club `lead` ahead of every rival, and one fewer may not.
fn Fan.check_certain(self, wins: Int?, lead: Int) {
  if wins is some(count) {
    expect count <= @games_left() and @is_safe(count, lead)
    expect count == 0 or not @is_safe(count - 1, lead)
  } else {
    expect not @is_safe(@games_left(), lead)
  }
}

// At worst, a rival wins all its other games, and the club's losses are to it.
fn Fan.is_safe(self, wins: Int, lead: Int) -> Bool {
  every rival in 0..@league.teams.size {
    own = @league.schedule.filter(series => series.home == rival or series.away == rival)
    games = own.sum(series => Int(series.games))
    meetings = own
      .filter(series => series.home == @club or series.away == @club)
      .sum(series => Int(series.games))
    most = @wins(rival) + games - meetings + min(meetings, @games_left() - wins)
    rival == @club or most + lead <= @wins(@club) + wins
  }
}

// Returns each team's total after the printed results.
fn Fan.replay(self, block: Str, finish: Str, wins: Int) -> List<Int> {
  lines = block.lines()
  expect lines[0] == "One way to finish {finish}, with {plural(wins, "more win")}:"

  totals = @add_up(lines[1..], if_none: "No games are left.")
  expect totals[@club] == @wins(@club) + wins
  totals
}

fn Fan.add_up(self, lines: [Str], if_none: Str) -> List<Int> {
  to_play = @league.schedule.filter(series => series.games > 0)
  expect lines.size == 1 + to_play.size
  if to_play.is_empty() {
    expect lines[0] == "  {if_none}"
  } else {
    expect cells(lines[0]) == ["Games", "Won by"]
  }

  var totals = @league.teams.map(team => Int(team.wins))
  for i, series in to_play {
    home_wins = @read_home_wins(lines[1 + i], series)
    totals[series.home] += home_wins
    totals[series.away] += series.games - home_wins
  }

  totals
}

// The row has to give the away team all the games that the home team doesn't win.
fn Fan.read_home_wins(self, row: Str, series: Series) -> Int {
  (home, away) = (@name(series.home), @name(series.away))
  [pairing, winners] = cells(row) else panic("expected a pairing and its winners")
  expect pairing == "{home} vs {away}"
  if winners == "{away} ({series.games})" { return 0 }
  if winners == "{home} ({series.games})" { return series.games }

  home_wins = leading_number(winners.trim_prefix("{home} ("))
  expect 0 < home_wins < series.games
  expect winners == "{home} ({home_wins}), {away} ({series.games - home_wins})"
  home_wins
}

fn Fan.check_final_table(self, block: Str, totals: [Int]) {
  rows = block.lines().map(line => cells(line))
  expect rows[0] == ["Place", "Team", "Wins"]

  ranking = rows[1..].map(row => @team_named(row[1]))
  expect ranking.size == totals.size and Set.of(ranking).size == totals.size
  expect ranking.map(team => -totals[team]).is_sorted()
  for i, team in ranking {
    place = 1 + totals.count(total => total > totals[team])
    mark = if totals.count(total => total == totals[team]) > 1 { "=" } else { "" }
    expect rows[1 + i] == ["{place}{mark}", @name(team), "{totals[team]}"]
  }
}

fn Fan.read_window(self, block: Str) -> Window {
  [title, fewest, most] = block.lines() else panic("expected a title and two rows")
  expect title == "Wins in the club's other games with which it can matter:"
  Window {
    fewest: @read_needed(fewest, "Fewest") else panic("expected a number"),
    most: @read_needed(most, "Most") else panic("expected a number"),
  }
}

// Returns the club's finish.
fn Fan.read_ending(self, block: Str, outcome: Str, totals: [Int]) -> Text {
  (title, some(rows)) = block.cut('\n') else panic("expected a title and a table")
  finish = model.finish(totals, @club)
  expect title == "If the club {outcome}, it finishes {finish}:"
  @check_final_table(rows, totals)
  finish
}

fn Fan.check_first_place(self, blocks: [Str]) {
  rivals = List.filled_by(@league.teams.size, team => team).filter(team => team != @club)
  highest = rivals.map(rival => Fan { league: @league, club: rival }.best_total()).max()
    else panic("expected a rival")
  expect highest < @wins(@club)
  expect blocks == [
    "Why the club is sure to finish first alone:\n"
      + "  The club already has {plural(@wins(@club), "win")}, "
      + "and no rival's best total is more than {highest}.\n",
  ]
}

fn Fan.check_proof(self, blocks: [Str], is_out: Bool) {
  lines = blocks[0].lines()
  expect lines[0] == "Why the club {if is_out { "is out" } else { "can't finish first alone" }}:"

  ending =
    "which {if is_out { "beats" } else { "matches" }} the club's best total of {@best_total()}."
  reached = match blocks {
    [_] => @read_one_rival(lines[1..], ending)
    [_, division] => @read_group(lines[1..], division.lines(), ending)
    else => panic("expected a proof and nothing after it")
  }

  expect if is_out { reached > @best_total() } else { reached == @best_total() }
}

// Returns the rival's wins.
fn Fan.read_one_rival(self, lines: [Str], ending: Str) -> Int {
  rival = @team_named(lines[0].trim_prefix("  One rival, ").cut_text(", already has").0)
  expect rival != @club
  expect lines
    == ["  One rival, {@name(rival)}, already has {plural(@wins(rival), "win")}, {ending}"]
  @wins(rival)
}

// Returns the wins that one of the group is sure to reach.
fn Fan.read_group(self, sum: [Str], division: [Str], ending: Str) -> Int {
  rows = sum.map(line => cells(line))
  count = rows.size - 2
  members = rows[..count].map(row => @team_named(row[0].trim_prefix("Wins so far for ")))
  expect count > 1 and Set.of(members).size == count and not members.has(@club)
  for i, team in members {
    expect rows[i] == ["Wins so far for {@name(team)}", "{@wins(team)}"]
  }

  inside = @league.schedule
    .filter(series => members.has(series.home) and members.has(series.away))
    .sum(series => Int(series.games))
  total = members.sum(team => @wins(team)) + inside
  expect rows[count] == ["Games left among them", "{inside}"]
  expect rows[count + 1] == ["Their total, at least", "{total}"]

  reached = total.ceil_div(count)
  expect division == [
    "  These {count} rivals must average at least {total} / {count} = {mixed_number(total, count)}.",
    "  So one of them reaches {plural(reached, "win")}, {ending}",
  ]
  reached
}

// Finds the lowest terms by trying each denominator in turn.
pub fn mixed_number(total: Int, count: Int) -> Text {
  var denominator = 1
  while total * denominator % count != 0 { denominator += 1 }
  if denominator == 1 { return "{total / count}" }

  fraction = "{total % count * denominator / count}/{denominator}"
  if total < count { fraction } else { "{total / count} {fraction}" }
}

// Columns are at least two spaces apart, and a name never has two in a row.
fn cells(row: Str) -> List<Text> {
  row.split_text("  ").filter(cell => not cell.is_blank()).map(cell => copy cell.trim())
}

fn leading_number(text: Str) -> Int {
  text[..text.skip(0, ascii_set("0123456789"))].to_int() else panic("expected a number")
}

fn plural(count: Int, noun: Str) -> Text { "{count} {noun}{if count == 1 { "" } else { "s" }}" }
