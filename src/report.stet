// The report, as text.
import printf
import ./pipeline { Run }

const max_name_chars = 16

pub fn render(commands: [Text], run: Run) -> Text { endings(commands, run).join("\n") }

// Returns a sentence for everything that didn't end in the usual way.
fn endings(commands: [Text], run: Run) -> List<Text> {
  var lines = List<Text>()
  for index, outcome in run.outcomes {
    if outcome is :finished { continue }
    lines.push("Stage {index + 1} ({short_name(commands[index])}) {outcome.describe()}.")
  }

  if run.has_leftovers {
    lines.push("Background processes outlived the stages, and are still connected.")
  }

  lines
}

// Returns the name of the program that a command starts with.
fn short_name(command: Str) -> Text {
  words = command.split_in(ascii_set(" \t\n()\{};|&<>")).list()
  program = words.first_where(word => not word.is_empty() and not word.has('=')) else ""
  (folder, name) = program.cut_last('/')
  shorten(name else folder, max_name_chars)
}

// Returns the text as one safe line of at most `max_chars` characters.
fn shorten(text: Str, max_chars: Size) -> Text {
  line = printf.replace_control_chars(text.words().list().join(" "))
  if line.char_count() <= max_chars { return line }
  var start = ""
  for char in line.char_list().first_items(max_chars - 3) { start.push_char(char) }
  "{start}..."
}

expect short_name("LC_ALL=C /usr/bin/sort -k2") == "sort"
expect short_name("(sleep 1; cat)") == "sleep" and short_name("") == ""
expect shorten("a\n  b\u{1b}", 9) == "a b\u{fffd}" and shorten("ééééééé", 6) == "ééé..."
