// One line of a project file: a keyword, and the values after it.
import unicode
import ./calendar { Absence, Hours, Shift }
import ./clock { Day, Minutes, Time, Weekday }
import ./length

// What's wrong with a project file, and where.
pub data Mistake { line_number: Int?, message: Text }

pub data Line { number: Int, keyword: Text, words: List<Text> }

// Splits a file into lines of words, leaving out comments and blank lines. A comma counts as a
// space.
pub fn split(contents: [u8]) -> List<Line> {
  var lines = List<Line>(), number = 0
  for bytes in (contents.strip_prefix("\u{feff}") else contents).split('\n') {
    number += 1
    text = bytes.utf8() else fail Mistake { line_number: number, message: "this line isn't UTF-8" }
    var words = text.replace(",", " ").words().map(word => copy word)
    words.truncate(words.find_where(word => word.starts_with("#")) else words.size)

    // Names are printed in the report, where such a character could take over the terminal.
    if words.any(word => word.char_list().any(c => c.is_unsafe_to_print())) {
      fail Mistake { line_number: number, message: "this line has a control character" }
    }

    if words.is_empty() { continue }
    keyword = words.remove(0)
    lines.push(Line { number, keyword, words })
  }

  lines
}

pub fn Line.mistake(self, message: Str) -> Mistake { Mistake { line_number: @number, message } }

fn Line.expected(self, what: Str, found: Str) -> Mistake {
  @mistake("expected {what}, but found '{found}'")
}

pub fn Line.only_word(self, what: Str) -> Text {
  [word] = @words else fail @mistake("'{@keyword}' takes one word: {what}")
  word
}

// Splits off the first word from the rest.
pub fn Line.first_word(self, what: Str) -> (Str, [Text]) {
  if @words.is_empty() { fail @mistake("'{@keyword}' needs {what}") }
  (@words[0], @words[1..])
}

pub fn Line.day(self, word: Str) -> Day {
  clock.parse_day(word) else fail @expected("a date such as 2027-01-04", word)
}

// Reads a date, with the time of day that follows it or else the default.
pub fn Line.time(self, default_minute: clock.MinuteOfDay) -> Time {
  (date, rest) = @first_word("a date")
  start = clock.start_of(@day(date))
  if rest.is_empty() { return start + default_minute }
  text = rest.join(" ")
  start + (clock.parse_minute_of_day(text) else fail @expected("a time such as 14:30", text))
}

// Reads a date or a range of dates. Any words after that are the reason.
pub fn Line.absence(self, default_reason: Str) -> Absence {
  (dates, rest) = @first_word("a date, or a range such as 2027-01-04..2027-01-08")
  (first_text, last_text) = dates.cut_text("..")
  first = @day(first_text)
  last = @day(last_text else first_text)
  if last < first { fail @mistake("{dates} ends before it begins") }

  // Taking a second date or some hours as the reason would book people when they're away.
  if find_date_or_time(rest) is some(extra) {
    fail @mistake("'{@keyword}' takes one date or one FIRST..LAST range, but found '{extra}' too")
  }

  Absence { first, last, reason: if rest.is_empty() { default_reason } else { rest.join(" ") } }
}

// Goes by shape, so that a mistyped date is found too: numbers with only marks between them, or a
// bare number that no word has introduced.
fn find_date_or_time(words: [Text]) -> Text? {
  var is_introduced = false
  for word in words {
    chars = word.char_list()
    if chars.any(c => unicode.is_letter(c)) { is_introduced = true }
    is_bare = not is_introduced and chars.any(c => c.is_digit())
    has_two_numbers =
      chars.split_where(c => unicode.is_letter(c)).any(part => count_numbers(part) > 1)
    if is_bare or has_two_numbers { return word }
  }

  none
}

fn count_numbers(chars: [Char]) -> Int {
  chars.chunks_by(c => c.is_digit()).count(run => run[0].is_digit())
}

// Reads a weekday, or a range such as mon-fri or sun-thu.
pub fn Line.weekdays(self, word: Str) -> List<Weekday> {
  (first_text, last_text) = word.cut('-')
  (some(first), some(last)) = (find_weekday(first_text), find_weekday(last_text else first_text))
    else fail @expected("weekdays such as mon or mon-fri", word)

  List.filled_by((last - first + 7) % 7 + 1, offset => (first + offset) % 7)
}

fn find_weekday(word: Str) -> Int? {
  clock.weekday_names.find_where(name => name.equals_no_case_ascii(word))
}

// Reads the shifts of one day, such as 9:00-12:00 13:00-17:00.
pub fn Line.hours(self, words: [Text]) -> Hours {
  if words.is_empty() { fail @mistake("'{@keyword}' needs hours such as 9:00-17:00") }
  var shifts = List<Shift>()
  for position, word in words {
    (from, to) = parse_shift(word) else fail @expected("hours such as 9:00-17:00", word)
    if to <= from {
      fail @mistake("{word} has to end after it begins, and by 24:00")
    }

    // Putting 9:00-12:00 1:00-5:00 in order would book people at night.
    if shifts.last() is some(previous) and from < previous.from {
      reminder = "The clock has 24 hours, so 1 pm is 13:00"
      fail @mistake(
        "shifts go earliest first, but {word} follows {words[position - 1]}. {reminder}"
      )
    }

    shifts.push(Shift { from, to })
  }

  Hours.of(shifts) else fail @mistake("these hours overlap")
}

fn parse_shift(word: Str) -> (clock.MinuteOfDay, clock.MinuteOfDay)? {
  (from, to) = word.cut('-')
  (try clock.parse_minute_of_day(from), try clock.parse_minute_of_day(try to))
}

pub fn Line.lag(self, word: Str) -> Minutes {
  length.parse_elapsed(word) catch problem { fail @bad_length(problem, word) }
}

// Reads the line's one word as working time, which may be zero.
pub fn Line.working_time(self) -> Minutes {
  word = @only_word("a length such as 8h")
  length.parse_work(word) catch problem { fail @bad_length(problem, word) }
}

fn Line.bad_length(self, problem: length.Problem, word: Str) -> Mistake {
  match problem {
    :too_many_places => @expected("a length with at most two decimal places", word)
    :not_whole_minutes => @expected("a length in whole minutes, such as 7.5h or 1h30m", word)
    :work_in_days => @mistake("give effort in hours, since working days differ in length")
  }
}
