import unicode
import ./samples { SmallRace, league_of }

test "a league that's written out reads back the same" (race: SmallRace) {
  league = race.league()
  var text = "[standings]\n"
  for team in league.teams { text.add("{team.name}: {team.wins}\n") }
  text.add("[games]\n")
  for series in league.schedule {
    text.add("T{series.home} vs T{series.away}: {series.games}\n")
  }

  expect parse(text) == league
}

test "comments, case, spacing and Windows files make no difference" {
  text = "\u{feff}# Week 9\r\n[Standings]\r\n T0 :\t3\r\n\r\nT1:4\r\n[ GAMES ]\r\nt1\u{a0}VS. t0"
  expect parse(text) == league_of([3, 4], [(1, 0, 1)])
}

test "a name can have numbers, spaces and accents, and is found however it's typed" {
  league = parse("[standings]\nSchalke 04: 1\nMontréal Cavs: 2\n[games]")
  expect find_team(league, " schalke  04") == 0
  expect find_team(league, "MONTRE\u{301}AL CAVS") == 1
  expect find_team(league, "Schalke") is none
}

test "a pair that's listed twice plays twice" {
  expect parse("[standings]\nT0: 0\nT1: 0\n[games]\nT0 vs T1\nT1 vs T0").games_left(0) == 2
}

fn expect_problem(text: Str, number: Int, problem: Problem) {
  _ = parse(text) catch BadLine(bad) {
    expect bad == BadLine { number, problem }
    return
  }

  panic("the text was accepted")
}

test "mistakes in the standings" {
  expect_problem("A: 1", 1, :expected_heading)
  expect_problem("[table]", 1, :expected_heading)
  expect_problem("[standings]\n{each("A 1", ": 1")}", 2, :expected_team)
  expect_problem("[standings]\nA vs B: 3", 2, :game_in_standings)
  expect_problem("[standings]\nA: 1\n\na: 2", 4, :repeated_team("a"))
  expect_problem("[standings]\nA\u{1b}[2J: 1", 2, :control_character)
  expect parse([0xff]) fails BadLine { number: 1, problem: :not_utf8 }
}

test "a comment can't hide a rival behind a line ending that isn't LF" {
  ending = each("\r", "\u{85}", "\u{2028}", "\u{2029}")
  expect_problem("[standings]\nT0: 1\n# The leaders{ending}T1: 5", 3, :control_character)
  expect parse("[standings]\n# Team\tWins{ending}\r\nT0: 1\n[games]") == league_of([1], [])
}

test "a word processor's line break can't hide a rival" {
  expect_problem("[standings]\nT0: 1\n# The leaders\u{b}T1: 5", 3, :control_character)
}

test "a lone CR can't join a heading and a comment into a rival" {
  expect_problem("[standings]\nT0: 1\n[games]\r# Week: 9", 3, :control_character)
}

// A league with a line of each kind, some of which would pass for a team if they were misread.
const sample_lines: List<Text> = [
  "[standings]",
  "# Week: 9",
  "Otters: 1",
  "Red Kites: 2",
  "[games]",
  "# Left: 4",
  "Otters vs Red Kites",
  "Red Kites vs Otters: 3",
]

test "two lines are never read as one, whichever line ending is between them" {
  ending = each("\u{b}", "\u{c}", "\r", "\u{85}", "\u{2028}", "\u{2029}")
  number = each(1..sample_lines.size)
  text = sample_lines[..number].join("\n") + ending + sample_lines[number..].join("\n")
  expect_problem(text, number, :control_character)
}

test "the byte-order mark of a second file doesn't turn its comment into a rival" {
  standings = "\u{feff}[standings]\r\nT0: 1\r\nT1: 0\r\n"
  games = "\u{feff}# Week: 9\r\n[games]\r\nT0 vs T1\r\n"
  expect parse(standings + games) == league_of([1, 0], [(0, 1, 1)])
}

test "a zero-width space doesn't make a club its own rival" {
  expect_problem("[standings]\nT0: 1\nT0\u{200b}: 2", 3, :repeated_team("T0\u{200b}"))
}

test "a name keeps its joiner, and an override that reverses a line is refused" {
  league = parse("[standings]\nAuf\u{200c}lauf: 1\n[games]")
  expect league.teams[0].name == "Auf\u{200c}lauf" and find_team(league, "Auflauf") == 0
  expect_problem("[standings]\n\u{202e}T0: 21", 2, :control_character)
}

test "a name matches with any invisible character but an override, an embedding or an isolate" {
  ranges = unicode.property_ranges("Default_Ignorable_Code_Point") else panic("no such property")
  for range in ranges.chunks(2) {
    for code in range[0]..=range[1] {
      char = Char.of(u32(code)) else panic("not a character")
      text = "[standings]\nT{char}0: 1\nT1: 2\n[games]\nT0 vs {char}T1"
      if code is 0x202a..=0x202e | 0x2066..=0x2069 {
        expect_problem(text, 2, :control_character)
        expect find_team(league_of([1], []), "T0{char}") is none
      } else {
        expect parse(text).games_left(0) == 1 and find_team(parse(text), "T1{char}") == 1
      }
    }
  }
}

const invisibles: List<Text> = [
  "\u{ad}",
  "\u{61c}",
  "\u{200b}",
  "\u{200d}",
  "\u{200e}",
  "\u{200f}",
  "\u{2060}",
  "\u{fe0f}",
  "\u{feff}",
]

test "a file with an invisible character is read as it looks, or refused at that line" {
  invisible = each(invisibles)
  text = sample_lines.join("\n")
  for at in 0..=text.size {
    var league = parse("{text[..at]}{invisible}{text[at..]}") catch BadLine(bad) {
      expect bad.number == 1 + text[..at].count("\n")
      continue
    }

    for edit team in league.teams { team.name = team.name.replace(invisible, "") }
    expect league == parse(text)
  }
}

test "no invisible character makes a mistake pass for a team" {
  invisible = each(invisibles)
  line = each("Red  Kites : 3", "Otters vs. Red Kites: 3", " : 3")
  for at in 0..=line.size {
    text = "[standings]\nRed Kites: 2\n{line[..at]}{invisible}{line[at..]}"
    expect parse(text) fails BadLine { number: 3, .. }
  }
}

test "a rival whose name begins with # isn't taken for a comment" {
  expect_problem("[standings]\nOtters: 1\n#1 Fans: 5", 3, :hash_without_space)
}

test "a comment needs a space after its # only below the first heading" {
  text = "#Week: 9\n[standings]\n# East\n## Week: 9\n# T2: 5\nT0: 1\nT1: 2\n[games]\n# T0 vs T1: 2"
  expect parse(text) == league_of([1, 2], [])
}

test "a rival is in the race or its line is refused, however its name begins" {
  for first in 0x21..=0x7e {
    for second in 0x21..=0x7e {
      name = "{Char(u8(first))}{Char(u8(second))}1 Fans"
      league = parse("[standings]\nOtters: 1\n{name}: 5\n[games]") catch BadLine(bad) {
        expect bad.number == 3 and (name.starts_with("#") or name.has(':'))
        continue
      }

      expect league.teams == [Team { name: "Otters", wins: 1 }, Team { name, wins: 5 }]
    }
  }
}

// The first and the last have a space where a comment needs one, and the others don't.
const after_hashes: List<Text> = [" 41 ", "", "41 ", "-", "\u{200b} ", ": ", "\t"]

test "below any heading, a line is skipped just when a space or its end follows its run of #" {
  start = "[standings]\nT0: 1\nT1: 2\n{each("", "[games]\n")}"
  for indent in ["", " ", "\u{feff}"] {
    for hashes in ["#", "##", "###"] {
      expect parse("{start}{indent}{hashes}\r\n[games]") == league_of([1, 2], [])
      for gap in after_hashes {
        for rest in ["T2: 5", "T2 5", "T0 vs T1", "T0 vs T1: 2", "[games]", "East"] {
          text = "{start}{indent}{hashes}{gap}{rest}\n[games]"
          if gap == " 41 " or gap == "\t" {
            expect parse(text) == league_of([1, 2], [])
          } else {
            expect_problem(text, start.count("\n") + 1, :hash_without_space)
          }
        }
      }
    }
  }
}

test "mistakes in the games" {
  start = "[standings]\nA: 1\nB: 2\n[games]\n"
  expect_problem(start + each("A v B: 2", "A vs", "A vs B vs A", "C: 1"), 5, :expected_game)
  expect_problem(start + "A vs C", 5, :unknown_team("C"))
  expect_problem(start + "A vs a", 5, :plays_itself("A"))
  expect_problem(start + "A vs B: 4294967295\nA vs B", 6, :too_many_games)
}

test "a count is a whole number that fits" {
  count = each("", "-1", "1.5", "12-3", "two", "4294967296", "99999999999999999999999")
  expect_problem("[standings]\nA: {count}", 2, :bad_count(count))
  expect_problem("[standings]\nA: 1\nB: 2\n[games]\nA vs B: {count}", 5, :bad_count(count))
}

test "the games on several lines can add up to exactly the limit" {
  text = "[standings]\nT0: 4294967295\nT1: 0\n[games]\nT0 vs T1: 4294967294\nT1 vs T0"
  expect parse(text) == league_of([4_294_967_295, 0], [(0, 1, 4_294_967_294), (1, 0, 1)])
}

test "damaged input never panics" (position: u16, new_byte: u8?) {
  var bytes = copy "# é\n[standings]\nA: 1\nB é: 2\n[games]\nA vs B é: 3\nB é vs A\n".bytes
  index = Int(position) % bytes.size
  if new_byte is some(byte) { bytes[index] = byte } else { bytes.truncate(index) }
  _ = parse(bytes) catch mistake {
    match mistake {
      BadLine(bad) => expect 1 <= bad.number <= 8
      Omission(:no_teams) => expect not bytes.has(':')
      Omission(:no_games_heading) => expect not bytes.contains("[games]")
    }
  }
}
