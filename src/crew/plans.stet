// A plan's file, which has a step on each line, written as on the command line.
pub module

import cli
import io
import scan
import rigging/changeover { Step }
import ./arguments { StepWords }

pub data Plan { lines: List<StepLine> }

// A line that has a step. Lines are numbered from 1, and those that are skipped count too.
pub data StepLine { number: Int, step: Step }

internal fn Plan.steps(self) -> List<Step> { @lines.map(line => line.step) }

// The line behind each entry that the plan makes.
internal fn Plan.entry_lines(self) -> List<Int> {
  var numbers = List<Int>()
  for line in @lines { numbers.grow_by(line.step.entry_count(), line.number) }
  numbers
}

pub type BadPlan = unreadable(io.Error) | no_steps | bad_line(line: Int, Mistake)

pub type Mistake =
  | odd_line_break
  | unclosed_quote
  | text_after_quote
  | wrong_quote
  | not_a_step
  | given_twice(option: Text)
  | wrong_words(cli.Error)

const spaces = ascii_set(" \t")

internal fn read(file: Path) -> Plan fails BadPlan {
  parse(io.read_text(file) catch e { fail BadPlan.unreadable(e) })
}

fn parse(text: Str) -> Plan fails BadPlan {
  var lines = List<StepLine>()
  for index, line in text.lines() {
    number = index + 1
    if line.chars.any(is_line_break) { fail BadPlan.bad_line(number, :odd_line_break) }
    if is_skipped(line) { continue }
    step = parse_step(line) catch mistake { fail BadPlan.bad_line(number, mistake) }
    lines.push(StepLine { number, step })
  }

  if lines.is_empty() { fail BadPlan.no_steps }
  Plan { lines }
}

// Besides LF, an editor may start a new line at any of these, and so show a step inside a comment.
fn is_line_break(c: Char) -> Bool {
  c is '\r' | '\u{b}' | '\u{c}' | '\u{85}' | '\u{2028}' | '\u{2029}'
}

fn is_skipped(line: Str) -> Bool { line.trim_chars(spaces).get(0) is none | some('#') }

fn parse_step(line: Str) -> Step fails Mistake {
  owned = split_words(line)
  words = owned.map(word => word[..])
  given = cli.parse<StepWords>("flyrail", words) catch e {
    fail if e.reason is :help { Mistake.not_a_step } else { Mistake.wrong_words(e) }
  }

  :step(step) = given.command.request() else fail Mistake.not_a_step
  if arguments.repeated_option(words) is some(option) { fail Mistake.given_twice(option) }
  step
}

fn split_words(line: Str) -> List<Text> fails Mistake {
  var scanner = scan.new(line), words = List<Text>()
  loop {
    scanner.skip_while(spaces)
    if scanner.is_at_end() { return words }
    if scanner.peek() is some('\'' | '‘' | '’' | '“' | '”') { fail Mistake.wrong_quote }
    if scanner.eat("\"") {
      words.push(rest_of_quoted_word(edit scanner))
    } else {
      words.push(scanner.eat_until_one_of(spaces))
    }
  }
}

fn rest_of_quoted_word(edit scanner: scan.Scanner) -> Text fails Mistake {
  var word = ""
  loop {
    word += scanner.eat_until('"')
    if not scanner.eat("\"") { fail Mistake.unclosed_quote }
    if not scanner.eat("\"") { break }
    word += "\""
  }

  if scanner.peek_byte() is some(next) and not spaces.has(next) { fail Mistake.text_after_quote }
  word
}
