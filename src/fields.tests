test "a count is a positive whole number" {
  expect count("1") == 1 and count("999999") == 999_999
  expect count(each("", "0", "-1", "+1", "1.5", "1000000", "99999999999999999999")) fails Mistake {
    ..,
  }
}

test "a measure is read exactly, and never rounded" {
  expect measure("12.1").units == 12_100 and measure("0.001").units == 1
  expect measure(each("", "0", "-2", "0.0004", "1.2345", "1000000", "ten")) fails Mistake { .. }
}

test "a percentage needs its sign" {
  expect percent("0%") == 0 and percent("100%") == 100
  expect percent(each("20", "%", "101%", "-1%")) fails Mistake { .. }
}

test "a list keeps its order" { expect numbers("7-9,2,4-4", "core", 9) == [7, 8, 9, 2, 4] }

test "a bad list is explained" {
  expect numbers("1-10", "core", 9) fails Mistake { message: "there is no core 10: the last is 9" }
  expect numbers("1-3,2", "core", 9) fails Mistake { message: "core 2 is listed twice" }
  expect numbers("3-1", "core", 9) fails Mistake { message: "the range 3-1 runs backward" }
  expect numbers(each("", "1,", "-3", "1-", "1-2-3"), "core", 9) fails Mistake { .. }
}

test "names are declared once, before they're used" {
  var names = Names("cabinet")
  names.declare("A")
  names.declare("Süd/2")
  expect names.id("A") == 0 and names.id("Süd/2") == 1
  expect names.id("a") fails Mistake { .. }
  expect names.declare(each("A", "A:1", "A\u{1b}")) fails Mistake { .. }
}

expect numbers_text([1, 2, 3, 5, 8, 9]) == "1-3,5,8-9"

type Digit = Int where 1 <= it <= 9

test "a list that's written reads back" (first: Digit, rest: List<Digit>) {
  var list: List<Int> = [first]
  for number in rest { list.push_unique(number) }
  expect numbers(numbers_text(list), "core", 9) == list
}
