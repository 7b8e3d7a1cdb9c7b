import ./patch { Shape }

expect parse_request("down 1.5 -2 0.25 7")
  == :draw(:down(Sample { x: 1.5, y: -2.0, pressure: 0.25, time: 7 }))

expect parse_request(" lift ") == :draw(:lift)
expect parse_request("dip") == :draw(:dip(1_000_000))
expect parse_request("dip 12") == :draw(:dip(12))
expect parse_request("move 1 2 0.5") fails Refusal.bad_line
expect parse_request([0xff]) fails Refusal.bad_line

test "any sample is read as it was written" (sample: Sample) {
  expect parse_request("move {sample.x} {sample.y} {sample.pressure} {sample.time}")
    == :draw(:move(sample))
}

test "a number that's out of range is refused" {
  position = each("1000000.01", "-1000001", "NaN", "inf", "1e999", "left")
  expect parse_request("move {position} 0 1 0") fails Refusal.bad_position
  expect parse_request("down 0 {position} 1 0") fails Refusal.bad_position
  expect parse_request("move 0 0 {each("-0.1", "1.001", "NaN")} 0") fails Refusal.bad_pressure

  whole = each("-1", "1.5", "9223372036854775808")
  expect parse_request("move 0 0 1 {whole}") fails Refusal.bad_time
  expect parse_request("dip {whole}") fails Refusal.bad_units
}

test "a key is 1 to 32 ASCII letters and digits" {
  good: Text = each("k", "7", "azAZ09", "x".repeat(32))
  expect parse_request("new {good}") is :new(key) and key == good

  bad: Text = each("a-b", "a_b", "Tết", "x".repeat(33))
  expect parse_request("new {bad}") fails Refusal.bad_key
}

test "NUMBER and FROM are whatever UNITS could be" {
  expect parse_request("show 0 9223372036854775807") == :show(0, Int.max_value())
  expect parse_request("show +1 02") == :show(1, 2)

  bad = each("-1", "1.5", "x", "9223372036854775808")
  expect parse_request("show {bad} 0") fails Refusal.bad_number
  expect parse_request("show 1 {bad}") fails Refusal.bad_number
}

expect parse_request("resume 3 k") is :resume(3, key) and key == "k"
expect parse_request("resume x a-b") fails Refusal.bad_number
expect parse_request("resume 0 a-b") fails Refusal.bad_key

expect parse_request("brush small") == :draw(:resize(:small))
expect parse_request("brush large") == :draw(:resize(:large))

test "`brush` takes just one word, which is one of the two sizes" {
  expect parse_request("brush {each("Small", "3", "smaller", "nhỏ")}") fails Refusal.bad_size
  expect parse_request(each("brush", "brush small large", "brush huge 1")) fails Refusal.bad_line
}

test "the wrong count of words is a bad line" {
  expect parse_request(
    each("new", "new a b", "resume 1", "resume 1 k k", "sheets 1", "show 1", "show x 0 0")
  ) fails Refusal.bad_line
}

test "a reply lists the patches, and then the account" {
  var ink = Ink()
  ink.dip(4000, :large)
  shape = Shape { from: Point { x: 1.0, y: -2.5 }, to: Point { x: 4.0, y: 1.5 }, width: 2.0 }
  patch = Patch { shape, ink: ink.lay(0, 26) }
  expect reply([patch], ink) == "patch 1.00 -2.50 4.00 1.50 2.00 160 26\nink 4000 26 3974\n"
}
