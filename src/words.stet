// Numbers and names, as the report shows them.
must only panic explicitly

import printf
import unicode
import ./span { Micros }

// Returns "-" for a share of no time at all.
pub fn percent(part: Micros, whole: Micros) -> Text {
  if whole == 0 { "-" } else { "{(100 * part + whole / 2) / whole}%" }
}

// The same to the nearest ten, with halves rounded up.
pub fn rough_percent(part: Micros, whole: Micros) -> Text {
  if whole == 0 { "-" } else { "{10 * ((20 * part + whole) / (2 * whole))}%" }
}

pub fn time(micros: Micros) -> Text {
  seconds = micros / 1_000_000
  if seconds >= 3600 { return "{seconds / 3600}h{(seconds / 60 % 60).zero_pad(2)}m" }
  if seconds >= 60 { return "{seconds / 60}m{(seconds % 60).zero_pad(2)}s" }
  "{seconds}.{(micros / 10_000 % 100).zero_pad(2)}s"
}

// Returns the name of the program that a command starts with.
pub fn program_name(command: Str) -> Text {
  words = command.split_in(ascii_set(" \t\n()\{};|&<>")).list()
  program = words.first_where(word => not word.is_empty() and not word.has('=')) else ""
  (folder, name) = program.cut_last('/')
  shorten(name else folder, 16)
}

// Returns the text as one safe line of at most `max_chars` characters.
pub fn shorten(text: Str, max_chars: Size) -> Text {
  require max_chars >= 3

  line = printf.replace_control_chars(text.words().list().join(" "))
  if line.char_count() <= max_chars { return line }
  var start = ""
  for char in line.char_list().first_items(max_chars - 3) { start.push_char(char) }
  "{start}..."
}

// The first column has labels, and the rest have numbers.
pub fn table_of_numbers(rows: [List<Text>]) -> Text {
  require rows.size > 0

  alignments =
    List<unicode.Align>.filled_by(rows[0].size, column => if column == 0 { :left } else { :right })
  unicode.format_table(rows, alignments)
}

expect percent(2, 3) == "67%" and percent(7, 2) == "350%" and percent(0, 0) == "-"

expect [49, 50, 749, 750, 1000].map(part => rough_percent(part, 1000))
  == ["0%", "10%", "70%", "80%", "100%"]

expect time(1_050_000) == "1.05s"
  and time(65_000_000) == "1m05s"
  and time(14_700_000_000) == "4h05m"

expect program_name("LC_ALL=C /usr/bin/sort -k2") == "sort"
expect program_name("(sleep 1; cat)") == "sleep" and program_name("") == ""
expect shorten("a\n  b\u{1b}", 9) == "a b\u{fffd}" and shorten("ééééééé", 6) == "ééé..."
