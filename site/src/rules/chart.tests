// A heading, and then points every 0.25 Hz from 0 Hz, so that line 5 is the one at 0.75 Hz.
fn lines(count: Size = 16) -> List<Text> {
  List.filled_by(count + 1, n => if n == 0 { "Hz;g" } else { "{F64(n - 1) * 0.25};1" })
}

fn parsed(lines: [Text]) -> Chart { parse("a.csv", lines.join("\n")) }

fn with_line(number: Int, line: Str) -> List<Text> {
  var changed = lines()
  changed[number - 1] = line
  changed
}

test "a point's numbers are parted by a comma, a semicolon or blanks" {
  line = each("0.75,1.2e-3", "0.75;0.0012", " 0.75 ; 1.2E-3 ", "7.5e-1\t.0012", "0.75   +0.0012\r")
  expect parsed(with_line(5, line)).points[3] == Point { frequency: 750_000, height: 0.0012 }
}

test "opening headings and blank lines are skipped, but counted" {
  opening: List<Text> = [
    "\u{feff}Turbine 4",
    "",
    "1,800 rpm",
    "25600 lines",
    "8001",
    "2027-01-09;12:00",
  ]
  expect parsed(opening + lines() + ["  ", "", "4;2", ""]).points.size == 17
  expect parsed(opening + lines() + ["", "End"]) fails Refusal.bad_line(25, :not_two_numbers)
}

test "a file can begin as README.md shows, but not with a number, one word and a separator" {
  opening: List<Text> = ["Turbine 7, gearbox", "Hz;g", "0;0.0011", "0.25;0.0012", "0.5;0.0010"]
  expect parsed(opening + lines()[4..]).points[1] == Point { frequency: 250_000, height: 0.0012 }
  expect parsed(with_line(1, each("1800 rpm;", "750 kW,"))) fails Refusal.bad_line(1, _)
}

test "a bad line is refused by its number" {
  (line, flaw) = each(
    ("0.75;-42", Flaw.negative),
    ("-0.75;1", Flaw.negative),
    ("0.75;abc", Flaw.not_two_numbers),
    ("0.75;NaN", Flaw.not_two_numbers),
    ("0.75;1e999", Flaw.not_two_numbers),
    ("0.75", Flaw.not_two_numbers),
    ("0.75;;1", Flaw.not_two_numbers),
    ("0.75 1 2", Flaw.not_two_numbers),
    ("Hz;g", Flaw.not_two_numbers),
    ("0.5;1", Flaw.not_rising),
    ("0.4;1", Flaw.not_rising),
    ("1e300;1", Flaw.too_high),
  )

  expect (parsed(with_line(5, line)).name catch e { "{e}" }) == "{Refusal.bad_line(5, flaw)}"
}

test "a spoiled first point isn't taken for a heading" {
  line = each("0;abc", "0;-42", "-1 1", "0,25;1", "0 1 2")
  expect parsed(with_line(2, line)) fails Refusal.bad_line(2, _)
}

test "a chart has 16 to 26,000 points" {
  expect parsed([]) fails Refusal.too_few(0)
  expect parsed(lines(count: 15)) fails Refusal.too_few(15)
  expect parsed(lines(count: 16)).points.size == 16
  expect parsed(lines(count: 26_000)).points.size == 26_000
  expect parsed(lines(count: 26_001)) fails Refusal.too_many
}

test "a chart resolves twice its widest step, with no error from rounding" {
  (step, finest) = each(("0.1", 200_000), ("0.0390625", 78_125), ("0.01953125", 39_063))
  hertz = step.to_float() else panic("it's a number")
  expect parsed(List.filled_by(20_000, n => "{(F64(n) * hertz).to_fixed(8)} 1")).finest == finest
  expect parsed(with_line(5, "0.9;1")).finest == 800_000
}

type Rows = List<(u16, u32)> where 16 <= it.size <= 40

test "any chart that's written out reads back the same, and is saved the same" (rows: Rows) {
  var points = List<Point>(), frequency = 0
  for (step, height) in rows {
    frequency += Int(step) + 1
    points.push(Point { frequency, height: F64(height) / 1e5 })
  }

  chart = parsed(points.map(point => "{bands.in_hertz(point.frequency)},{point.height}"))
  expect chart.points == points
  expect json.try_decode<Chart>(json.encode(chart)) == chart
}

test "the median of an even count is between the middle two" {
  heights = [9, 1, 8, 2, 7, 3, 6, 4, 900, 0, 800, 0, 700, 0, 600, 0]
  rows = List.filled_by(16, n => "{n} {heights[n]}")
  expect parsed(rows).median() == 5.0 and parsed(rows + ["16 50"]).median() == 6.0
}

test "the nearest point is the taller of two, and there's none far off the end" {
  (frequency, nearest) = each(
    (0, some(0)),
    (124_999, some(0)),
    (125_001, some(250_000)),
    (4_000_000, some(3_750_000)),
    (4_000_001, none),
  )
  expect parsed(lines()).nearest(frequency)?.frequency == nearest
  expect parsed(with_line(5, "0.75;2")).nearest(each(625_000, 875_000))?.frequency == 750_000
}

test "a quotient of two written heights is just what it is on paper" (digits: u32, scale: u8) {
  (base, power) = (Int(digits) + 1, -Int(scale))
  for tenths in [15, 20, 30, 149] {
    quotient = F64.from_decimal(base * tenths, power - 1) / F64.from_decimal(base, power)
    expect tidied(quotient) == F64.from_decimal(tenths, -1)
  }
}

expect tidied(1.4999999999) < 1.5
  and tidied(0.0) == 0.0
  and tidied(F64.infinity()) == F64.infinity()
