// The single words of a design file: names, numbers and lists of numbers.
import unicode
import ./design { Count, Measure, Percent, Thousandths }

// What's wrong with a line, in words for the designer.
pub data Mistake { message: Text }

pub fn mistake(message: Str) -> Mistake { Mistake { message } }

pub fn count(word: Str) -> Count {
  if word.parse_digits(10) is some(number) and Count.of(number) is some(valid) { return valid }
  fail mistake("expected a whole number from 1 to 999999, but found {word}")
}

pub fn count_or_zero(word: Str) -> Size {
  if word.parse_digits(10) is some(number) and number <= 999_999 { return Size(number) }
  fail mistake("expected a whole number from 0 to 999999, but found {word}")
}

pub fn measure(word: Str) -> Measure {
  if Thousandths.read(word) is some(number) and Measure.of(number) is some(valid) { return valid }
  fail mistake("expected a number from 0.001 to 999999.999, but found {word}")
}

pub fn percent(word: Str) -> Percent {
  if word.strip_suffix("%")?.parse_digits(10) is some(number)
      and Percent.of(number) is some(valid) {
    return valid
  }

  fail mistake("expected 0% to 100%, but found {word}")
}

// Reads a list such as "1-4,9", of different numbers up to `highest`. `noun` says what they number.
pub fn numbers(word: Str, noun: Str, highest: Count) -> List<Int> {
  var found = Set<Int>()
  for range in word.split(',') {
    (start, end) = range.cut('-')
    if start.is_empty() or end == "" {
      fail mistake("expected a list such as 1-4,9, but found {word}")
    }

    first = number_up_to(start, noun, highest)
    last = number_up_to(end else start, noun, highest)
    if first > last { fail mistake("the range {range} runs backward") }
    for number in first..=last {
      if found.has(number) { fail mistake("{noun} {number} is listed twice") }
      found.add(number)
    }
  }

  found.keys()
}

// Writes a list as `numbers` reads it.
pub fn numbers_text(list: [Int]) -> Text {
  var ranges = List<Text>(), start = 0
  for index, number in list {
    if list.get(index + 1) == number + 1 { continue }
    ranges.push(if start == index { "{number}" } else { "{list[start]}-{number}" })
    start = index + 1
  }

  ranges.join(",")
}

pub fn number_up_to(word: Str, noun: Str, highest: Count) -> Count {
  number = count(word)
  if number > highest {
    fail mistake("there is no {noun} {number}: the last is {highest}")
  }

  number
}

// The names of one sort of thing, such as cabinets, numbered in the order they were declared.
pub type Names { noun: Text, ids: Map<Text, Size> = Map() }

pub fn Names.new(noun: Str) -> Names { Names { noun } }

pub fn Names.declare(edit self, name: Str) {
  if name.chars.any(c => c == ':' or c.is_unsafe_to_print()) {
    fail mistake("a name can't have a colon or a control character in it")
  }

  if name.chars.any(c => c.is_space() or unicode.is_default_ignorable(c)) {
    fail mistake("a name can't have a no-break space or an invisible character in it")
  }

  if @ids.has(name) { fail mistake("there is already a {@noun} named {name}") }
  @ids[name] = @ids.size
}

pub fn Names.id(self, name: Str) -> Size {
  @ids.get(name) else fail mistake("no {@noun} named {name} is declared above this line")
}
