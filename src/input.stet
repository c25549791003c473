// Reads a league from text like this:
//
//   [standings]
//   Otters: 12
//   Red Kites: 14
//
//   [games]
//   Otters vs Red Kites: 3
import ./characters {
  has_control, looks_like_several_lines, name_key, tidy_line, visible, without_direction_marks,
}
import ./league { League, Series, Team, TeamId, max_games }

pub data BadLine { number: Int, problem: Problem }

pub type Problem =
  | not_utf8
  | control_character
  | expected_heading
  | second_standings
  | expected_team
  | expected_game
  | hash_without_space
  | game_in_standings
  | bad_count(Text)
  | repeated_team(Text)
  | unknown_team(Text)
  | plays_itself(Text)
  | too_many_games

pub fn Problem.message(self) -> Text {
  match self {
    :not_utf8 => "the line isn't UTF-8"
    :control_character => "the line has a control character in it"
    :expected_heading => "expected the heading [standings] or [games]"
    :second_standings => "there's already a [standings] heading, and a file holds one league"
    :expected_team => `expected a team and its wins, as in "Otters: 12"`
    :expected_game => `expected a game, as in "Otters vs Herons" or "Otters vs Herons: 3"`
    :hash_without_space =>
      "a team or a game can't begin with #, and a comment here needs a space after it"
    :game_in_standings => "games go under the heading [games]"
    :bad_count(text) =>
      "\"{text}\" isn't a whole number from 0 to {Int(u32.max_value()).with_commas()}"
    :repeated_team(name) => "\"{name}\" is already in the standings"
    :unknown_team(name) => "\"{name}\" isn't in the standings above"
    :plays_itself(name) => "\"{name}\" can't play against itself"
    :too_many_games => "there are more than {max_games.with_commas()} games left"
  }
}

// What a file can lack, even though each of its lines can be read.
pub type Omission = no_teams | no_games_heading

pub fn Omission.message(self) -> Text {
  match self {
    :no_teams => "there are no teams in the standings"
    :no_games_heading => "the heading [games] is missing: "
      + "list the remaining games under it, or leave it empty if none are left"
  }
}

// Only this heading tells a finished season from one whose games were left out or misplaced.
pub spec fn has_games_heading(bytes: [u8]) -> Bool {
  lines_of(bytes).any(line => heading_in(line) == :games)
}

spec fn lines_of(bytes: [u8]) -> [[u8]] {
  (bytes.strip_prefix(byte_order_mark) else bytes).split('\n').remaining()
}

spec fn heading_in(line: [u8]) -> Section? { heading(tidy_line(try line.utf8())) }

// Each of these headings begins a league.
pub spec fn standings_heading_count(bytes: [u8]) -> Int {
  lines_of(bytes).count(line => heading_in(line) == :standings)
}

// How many of the lines have to give a team or a series: all those below the first heading that
// aren't blank, a comment or another heading.
spec fn entry_count(lines: [[u8]], is_below_heading: Bool) -> Int {
  line = lines.first() else return 0
  (if is_below_heading and is_entry(line) { 1 } else { 0 })
    + entry_count(lines[1..], is_below_heading or heading_in(line) is not none)
}

spec fn is_entry(line: [u8]) -> Bool {
  heading_in(line) is none
    and not (line.utf8() is some(text) and is_blank_or_comment(tidy_line(text)))
}

// A comment is a run of # that ends the line, or is followed by a space.
spec fn is_blank_or_comment(line: Str) -> Bool {
  line.is_empty() or any end in 1..=line.size {
    (every i in 0..end { line[i] == '#' }) and (end == line.size or line[end] == ' ')
  }
}

pub fn parse(bytes: [u8]) -> League {
  claim never panics
  claim if succeeds { has_games_heading(bytes) }
  claim if fails Omission.no_games_heading { not has_games_heading(bytes) }
  claim if succeeds { standings_heading_count(bytes) <= 1 }

  // No team or game is ever skipped, since either could change the verdict.
  claim if succeeds {
    result.teams.size + result.schedule.size == entry_count(lines_of(bytes), false)
  }

  var reader = Reader {}, number = 0
  for line in (bytes.strip_prefix(byte_order_mark) else bytes).split('\n') {
    invariant has_games_heading(bytes)
      == (reader.headings.has(:games)
        or _rest.remaining().any(later => heading_in(later) == :games))
    invariant standings_heading_count(bytes)
      == (if reader.headings.has(:standings) { 1 } else { 0 })
        + _rest.remaining().count(later => heading_in(later) == :standings)
    invariant entry_count(lines_of(bytes), false)
      == reader.teams.size
        + reader.schedule.size
        + entry_count(_rest.remaining(), reader.headings.size > 0)

    number += 1
    reader.read_line(line) catch problem { fail BadLine { number, problem } }
  }

  if reader.teams.is_empty() { fail Omission.no_teams }
  if not reader.headings.has(:games) { fail Omission.no_games_heading }

  League { teams: take reader.teams, schedule: take reader.schedule }
}

// Finds a team by a name that someone typed, by the same rule as for the names in games.
pub fn find_team(league: League, name: Str) -> TeamId? {
  key = name_key(name)
  league.teams.find_where(team => name_key(team.name) == key)
}

const byte_order_mark = "\u{feff}"

type Section = standings | games

type Reader {
  headings: List<Section> = [],  // The last of these is the section that's being read.
  teams: List<Team> = [],
  ids_by_key: Map<Text, TeamId> = Map(),
  schedule: List<Series> = [],
  game_count: Int = 0,
}
  claim every _, team in @ids_by_key { team < @teams.size }
  claim every series in @schedule { series.home < @teams.size and series.away < @teams.size }
  claim @game_count == @schedule.sum(series => series.games), @game_count <= max_games

fn Reader.read_line(edit self, bytes: [u8]) {
  claim if succeeds {
    @headings
      == if heading_in(bytes) is some(section) { old @headings + [section] } else { old @headings }
  }

  claim if succeeds {
    not ((old @headings).has(:standings) and heading_in(bytes) == :standings)
  }

  claim if succeeds {
    @teams.size + @schedule.size
      == old @teams.size
        + old @schedule.size
        + if (old @headings).size > 0 and is_entry(bytes) { 1 } else { 0 }
  }

  line = decode(bytes)
  match kind_of(line, is_below_heading: @headings.size > 0) {
    :blank | :comment => {}
    :heading(section) => @add_heading(section)
    :entry => match @headings.last() else fail Problem.expected_heading {
      :standings => @add_team(line)
      :games => @add_series(line)
    }
  }
}

fn Reader.add_heading(edit self, section: Section) {
  if section == :standings and @headings.has(:standings) { fail Problem.second_standings }
  @headings.push(section)
}

fn Reader.add_team(edit self, line: Str) {
  (before_colon, count) = line.cut(':')
  [name] = sides(before_colon) else fail Problem.game_in_standings
  key = name_key(name)
  if key.is_empty() { fail Problem.expected_team }
  wins = parse_count(count else fail Problem.expected_team)

  if @ids_by_key.has(key) { fail Problem.repeated_team(name) }
  @ids_by_key[key] = @teams.size
  @teams.push(Team { name, wins })
}

fn Reader.add_series(edit self, line: Str) {
  (before_colon, count) = line.cut(':')
  [home_name, away_name] = sides(before_colon) else fail Problem.expected_game
  if home_name.is_empty() or away_name.is_empty() { fail Problem.expected_game }
  home = @id_of(home_name)
  away = @id_of(away_name)
  if home == away { fail Problem.plays_itself(home_name) }

  games = parse_count(count else "1")
  if @game_count + games > max_games { fail Problem.too_many_games }
  @game_count += games
  @schedule.push(Series { home, away, games })
}

fn Reader.id_of(self, name: Str) -> TeamId {
  @ids_by_key.get(name_key(name)) else fail Problem.unknown_team(name)
}

// Returns the line's text, tidied.
fn decode(bytes: [u8]) -> Text {
  text = bytes.utf8() else fail Problem.not_utf8
  if looks_like_several_lines(text) { fail Problem.control_character }
  tidy_line(text)
}

// An entry is a team or a game, whichever the heading above it calls for.
type LineKind = blank | comment | heading(Section) | entry

fn kind_of(line: Str, is_below_heading: Bool) -> LineKind {
  if line.is_empty() { return :blank }
  if is_comment(line, is_below_heading) { return :comment }
  if has_control(line) { fail Problem.control_character }
  if heading(line) is some(section) { :heading(section) } else { :entry }
}

// Below a heading, the run of # has to be a word by itself, and the line is refused if it isn't.
// Skipping one such as "#1 Fans: 5" or "#41 Otters vs Herons" could change the verdict.
fn is_comment(line: Str, is_below_heading: Bool) -> Bool {
  if not line.starts_with("#") { return false }
  (first_word, _) = line.cut(' ')
  if is_below_heading and first_word.bytes.any(byte => byte != '#') {
    fail Problem.hash_without_space
  }

  true
}

fn heading(line: Str) -> Section? {
  name = try line.strip_prefix("[")?.strip_suffix("]")
  Section.from_name(name.trim().lower_ascii())
}

// Splits the text into names at each word that is "vs" or "vs.", in either case. The names come
// without their direction marks, so no team or message is ever printed with one.
fn sides(text: Str) -> List<Text> {
  var names: List<Text> = [""]
  for word in without_direction_marks(text).words() {
    if visible(word).trim_suffix(".").equals_no_case_ascii("vs") {
      names.push("")
    } else {
      edit name = names[names.size - 1]
      if not name.is_empty() { name.push(' ') }
      name.add(word)
    }
  }

  names
}

fn parse_count(text: Str) -> u32 {
  digits = text.trim()
  number = digits.to_u64() else fail Problem.bad_count(digits)
  u32.of(number) else fail Problem.bad_count(digits)
}
