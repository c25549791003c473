import ./audit

test "an average is written exactly, and in lowest terms" {
  for count in 1..=36 {
    for total in 0..=3 * count {
      expect Average.of(total, count).text() == audit.mixed_number(total, count)
    }
  }
}
