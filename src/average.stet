// An exact average, which is `whole` and `remainder / count`. A rounded one could hide the fraction
// of a win that puts a club out.
pub data Average { whole: Size, remainder: Size, count: Size } where remainder < count

pub fn Average.of(total: Size, count: Size) -> Average {
  require count > 0
  claim result.count == count, result.whole * count + result.remainder == total

  Average { whole: total / count, remainder: total % count, count }
}

pub fn Average.total(self) -> Size { @whole * @count + @remainder }

// Wins are whole numbers, so some member of the group has at least this many.
pub fn Average.rounded_up(self) -> Int {
  claim (result - 1) * @count < @whole * @count + @remainder <= result * @count

  if @remainder == 0 { @whole } else { @whole + 1 }
}

// A mixed number in lowest terms, such as "76 1/4".
pub fn Average.text(self) -> Text {
  if @remainder == 0 { return "{@whole}" }
  divisor = @remainder.gcd(@count)
  fraction = "{@remainder / divisor}/{@count / divisor}"
  if @whole == 0 { fraction } else { "{@whole} {fraction}" }
}

expect Average.of(305, 4).text() == "76 1/4"
expect Average.of(306, 4).text() == "76 1/2"
expect Average.of(304, 4).text() == "76"
expect Average.of(2, 3).text() == "2/3"
expect Average.of(0, 3).text() == "0"
