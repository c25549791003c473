// The report on whether the game that the fans would travel to can still matter.
part of report

pub fn describe_trip(league: League, trip: Trip, stakes: Stakes) -> Text {
  proved require trip.is_in(league), stakes.is_right(league, trip)
  claim result.starts_with(
    "{league.teams[trip.club].name}: the game against {league.teams[trip.opponent].name} "
      + if trip.can_matter() { "can still matter.\n" } else { "can't matter.\n" }
  )

  report = Report { league, club: trip.club }
  headline = summarize_trip(league, trip, stakes)
  sections: List<Text> = match stakes {
    :matters(fewest, most, example) => {
      won = Report { league: trip.won, club: trip.club }
      lost = Report { league: trip.lost, club: trip.club }
      [
        headline,
        won.wins_that_matter(fewest, most),
        "One way for it to matter:\n{won.results(example, if_none: "No other games are left.")}",
        won.ending("wins", example),
        lost.ending("loses", example),
      ]
    }
    :out(rivals) => [headline, report.full_proof(:at_least_level, rivals)]
    :already_first => [headline, report.proof_of_first_place()]
  }

  sections.join("\n")
}

// The first line of the trip's report.
pub fn summarize_trip(league: League, trip: Trip, stakes: Stakes) -> Text {
  proved require trip.is_in(league), stakes.is_right(league, trip)
  claim result
    == "{league.teams[trip.club].name}: the game against {league.teams[trip.opponent].name} "
      + if trip.can_matter() { "can still matter.\n" } else { "can't matter.\n" }

  answer = if stakes is :matters(_, _, _) { "can still matter" } else { "can't matter" }
  "{league.teams[trip.club].name}: the game against {league.teams[trip.opponent].name} {answer}.\n"
}

fn Report.wins_that_matter(self, fewest: Size, most: Size) -> Text {
  "Wins in the club's other games with which it can matter:\n"
    + indented_table([["Fewest", @needed(fewest)], ["Most", @needed(most)]], [])
}

fn Report.ending(self, outcome: Str, others: Scenario) -> Text {
  finish = finish_in_words(others.finish(@league, @club))
  "If the club {outcome}, it finishes {finish}:\n{@final_table(others)}"
}

table finish_in_words(finish: Finish) -> Str {
  :first_alone  => "first alone"
  :level_at_top => "level at the top"
  :below_top    => "below the top"
}

fn Report.proof_of_first_place(self) -> Text {
  proved require @league.keeps_rivals_below(@league.wins_of(@club), @club)

  "Why the club is sure to finish first alone:\n"
    + "  The club already has {counted(@league.teams[@club].wins, "win")}, "
    + "and no rival's best total is more than {@league.best_of_rivals(@club)}.\n"
}
