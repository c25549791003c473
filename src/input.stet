// Reads a league from text like this:
//
//   [standings]
//   Otters: 12
//   Red Kites: 14
//
//   [games]
//   Otters vs Red Kites: 3
import ./characters {
  has_control, looks_like_several_lines, name_key, tidy_line, visible, without_direction_marks,
}
import ./league { League, Series, Team, TeamId, max_games }

pub data BadLine { number: Int, problem: Problem }

pub type Problem =
  | not_utf8
  | control_character
  | expected_heading
  | second_standings
  | expected_team
  | expected_game
  | entry_or_comment
  | game_in_standings
  | bad_count(Text)
  | repeated_team(Text)
  | unknown_team(Text)
  | plays_itself(Text)
  | too_many_games

pub fn Problem.message(self) -> Text {
  match self {
    :not_utf8 => "the line isn't UTF-8"
    :control_character => "the line has a control character in it"
    :expected_heading => "expected the heading [standings] or [games]"
    :second_standings => "there's already a [standings] heading, and a file holds one league"
    :expected_team => `expected a team and its wins, as in "Otters: 12"`
    :expected_game => `expected a game, as in "Otters vs Herons" or "Otters vs Herons: 3"`
    :entry_or_comment =>
      "a team or a game can't begin with #, and a comment here needs a space after it"
    :game_in_standings => "games go under the heading [games]"
    :bad_count(text) =>
      "\"{text}\" isn't a whole number from 0 to {Int(u32.max_value()).with_commas()}"
    :repeated_team(name) => "\"{name}\" is already in the standings"
    :unknown_team(name) => "\"{name}\" isn't in the standings above"
    :plays_itself(name) => "\"{name}\" can't play against itself"
    :too_many_games => "there are more than {max_games.with_commas()} games left"
  }
}

// What a file can lack, even though each of its lines can be read.
pub type Omission = no_teams | no_games_heading

pub fn Omission.message(self) -> Text {
  match self {
    :no_teams => "there are no teams in the standings"
    :no_games_heading => "the heading [games] is missing: "
      + "list the remaining games under it, or leave it empty if none are left"
  }
}

// Only this heading tells a finished season from one whose games were left out or misplaced.
pub spec fn has_games_heading(bytes: [u8]) -> Bool {
  lines_of(bytes).any(line => is_games_heading(line))
}

spec fn lines_of(bytes: [u8]) -> [[u8]] {
  (bytes.strip_prefix(byte_order_mark) else bytes).split('\n').remaining()
}

spec fn is_games_heading(line: [u8]) -> Bool {
  line.utf8() is some(text) and heading(tidy_line(text)) == :games
}

// Each of these headings begins a league.
pub spec fn standings_heading_count(bytes: [u8]) -> Int {
  lines_of(bytes).count(line => is_standings_heading(line))
}

spec fn is_standings_heading(line: [u8]) -> Bool {
  line.utf8() is some(text) and heading(tidy_line(text)) == :standings
}

// How many of the lines have to give a team or a series: all those below the first heading that
// aren't blank, a comment or another heading.
spec fn entry_count(lines: [[u8]], is_below_heading: Bool) -> Int {
  line = lines.first() else return 0
  (if is_below_heading and is_entry(line) { 1 } else { 0 })
    + entry_count(lines[1..], is_below_heading or is_heading(line))
}

spec fn is_heading(line: [u8]) -> Bool {
  line.utf8() is some(text) and heading(tidy_line(text)) is not none
}

spec fn is_entry(line: [u8]) -> Bool {
  not is_heading(line) and not (line.utf8() is some(text) and is_blank_or_comment(tidy_line(text)))
}

// A comment is a run of # that ends the line, or is followed by a space.
spec fn is_blank_or_comment(line: Str) -> Bool {
  line.is_empty() or any end in 1..=line.size {
    (every i in 0..end { line[i] == '#' }) and (end == line.size or line[end] == ' ')
  }
}

pub fn parse(bytes: [u8]) -> League {
  claim never panics
  claim if succeeds { has_games_heading(bytes) }
  claim if fails Omission.no_games_heading { not has_games_heading(bytes) }
  claim if succeeds { standings_heading_count(bytes) <= 1 }

  // No team or game is ever skipped, since either could change the verdict.
  claim if succeeds {
    result.teams.size + result.schedule.size == entry_count(lines_of(bytes), false)
  }

  var reader = Reader {}, number = 0
  for line in (bytes.strip_prefix(byte_order_mark) else bytes).split('\n') {
    invariant has_games_heading(bytes)
      == (reader.saw_games_heading or _rest.remaining().any(later => is_games_heading(later)))
    invariant standings_heading_count(bytes)
      == (if reader.saw_standings_heading { 1 } else { 0 })
        + _rest.remaining().count(later => is_standings_heading(later))
    invariant entry_count(lines_of(bytes), false)
      == reader.teams.size
        + reader.schedule.size
        + entry_count(_rest.remaining(), reader.section is not none)

    number += 1
    reader.read_line(line) catch problem { fail BadLine { number, problem } }
  }

  if reader.teams.is_empty() { fail Omission.no_teams }
  if not reader.saw_games_heading { fail Omission.no_games_heading }

  League { teams: take reader.teams, schedule: take reader.schedule }
}

// Finds a team by a name that someone typed, by the same rule as for the names in games.
pub fn find_team(league: League, name: Str) -> TeamId? {
  key = name_key(name)
  league.teams.find_where(team => name_key(team.name) == key)
}

const byte_order_mark = "\u{feff}"

type Section = standings | games

type Reader {
  section: Section? = none,
  saw_standings_heading: Bool = false,
  saw_games_heading: Bool = false,
  teams: List<Team> = [],
  ids_by_key: Map<Text, TeamId> = Map(),
  schedule: List<Series> = [],
  game_count: Int = 0,
}
  claim every _, team in @ids_by_key { team < @teams.size }
  claim every series in @schedule { series.home < @teams.size and series.away < @teams.size }
  claim @game_count == @schedule.sum(series => series.games), @game_count <= max_games

fn Reader.read_line(edit self, bytes: [u8]) {
  claim if succeeds {
    @saw_games_heading == (old @saw_games_heading or is_games_heading(bytes))
      and @saw_standings_heading == (old @saw_standings_heading or is_standings_heading(bytes))
      and not (old @saw_standings_heading and is_standings_heading(bytes))
  }

  claim if succeeds {
    (@section is not none) == (old @section is not none or is_heading(bytes))
  }

  claim if succeeds {
    @teams.size + @schedule.size
      == old @teams.size
        + old @schedule.size
        + if old @section is not none and is_entry(bytes) { 1 } else { 0 }
  }

  text = bytes.utf8() else fail Problem.not_utf8
  if looks_like_several_lines(text) { fail Problem.control_character }

  line = tidy_line(text)
  if @section is not none and could_be_entry_or_comment(line) { fail Problem.entry_or_comment }
  if line.is_empty() or line.starts_with("#") { return }
  if has_control(line) { fail Problem.control_character }

  if heading(line) is some(section) {
    match section {
      :standings if @saw_standings_heading => fail Problem.second_standings
      :standings => @saw_standings_heading = true
      :games => @saw_games_heading = true
    }

    @section = section
    return
  }

  match @section else fail Problem.expected_heading {
    :standings => @add_team(line)
    :games => @add_series(line)
  }
}

fn Reader.add_team(edit self, line: Str) {
  (before_colon, count) = line.cut(':')
  [name] = sides(before_colon) else fail Problem.game_in_standings
  key = name_key(name)
  if key.is_empty() { fail Problem.expected_team }
  wins = parse_count(count else fail Problem.expected_team)

  if @ids_by_key.has(key) { fail Problem.repeated_team(name) }
  @ids_by_key[key] = @teams.size
  @teams.push(Team { name, wins })
}

fn Reader.add_series(edit self, line: Str) {
  (before_colon, count) = line.cut(':')
  [home_name, away_name] = sides(before_colon) else fail Problem.expected_game
  if home_name.is_empty() or away_name.is_empty() { fail Problem.expected_game }
  home = @id_of(home_name)
  away = @id_of(away_name)
  if home == away { fail Problem.plays_itself(home_name) }

  games = parse_count(count else "1")
  if @game_count + games > max_games { fail Problem.too_many_games }
  @game_count += games
  @schedule.push(Series { home, away, games })
}

fn Reader.id_of(self, name: Str) -> TeamId {
  @ids_by_key.get(name_key(name)) else fail Problem.unknown_team(name)
}

// Skipping a line such as "#1 Fans: 5" or "#41 Otters vs Herons" could change the verdict.
fn could_be_entry_or_comment(line: Str) -> Bool {
  (first_word, _) = line.cut(' ')
  line.starts_with("#") and first_word.bytes.any(byte => byte != '#')
}

fn heading(line: Str) -> Section? {
  name = try line.strip_prefix("[")?.strip_suffix("]")
  Section.from_name(name.trim().lower_ascii())
}

// Splits the text into names at each word that is "vs" or "vs.", in either case. The names come
// without their direction marks, so no team or message is ever printed with one.
fn sides(text: Str) -> List<Text> {
  var names: List<Text> = [""]
  for word in without_direction_marks(text).words() {
    if visible(word).trim_suffix(".").equals_no_case_ascii("vs") {
      names.push("")
    } else {
      edit name = names[names.size - 1]
      if not name.is_empty() { name.push(' ') }
      name.add(word)
    }
  }

  names
}

fn parse_count(text: Str) -> u32 {
  digits = text.trim()
  number = digits.to_u64() else fail Problem.bad_count(digits)
  u32.of(number) else fail Problem.bad_count(digits)
}
