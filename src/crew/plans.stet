// A plan's file, which has a step on each line, written as on the command line.
pub module

import cli
import io
import scan
import rigging/changeover { Step }
import ./arguments { StepWords }

// `lines` has the line of each step, counted from 1.
pub data Plan { steps: List<Step>, lines: List<Int> }

// The line behind each entry that the plan makes.
internal fn Plan.entry_lines(self) -> List<Int> {
  var lines = List<Int>()
  for index, step in @steps { lines.grow_by(step.entry_count(), @lines[index]) }
  lines
}

pub type BadPlan = unreadable(io.Error) | no_steps | bad_line(line: Int, Mistake)

pub type Mistake =
  | odd_line_break
  | unclosed_quote
  | text_after_quote
  | wrong_quote
  | not_a_step
  | given_twice(option: Text)
  | wrong_words(cli.Error)

const spaces = ascii_set(" \t")

internal fn read(file: Path) -> Plan fails BadPlan {
  parse(io.read_text(file) catch e { fail BadPlan.unreadable(e) })
}

fn parse(text: Str) -> Plan fails BadPlan {
  var plan = Plan { steps: [], lines: [] }
  for index, line in text.lines() {
    if line.chars.any(is_line_break) { fail BadPlan.bad_line(index + 1, :odd_line_break) }
    if is_skipped(line) { continue }
    plan.steps.push(parse_step(line) catch mistake { fail BadPlan.bad_line(index + 1, mistake) })
    plan.lines.push(index + 1)
  }

  if plan.steps.is_empty() { fail BadPlan.no_steps }
  plan
}

// Besides LF, an editor may start a new line at any of these, and so show a step inside a comment.
fn is_line_break(c: Char) -> Bool {
  c is '\r' | '\u{b}' | '\u{c}' | '\u{85}' | '\u{2028}' | '\u{2029}'
}

fn is_skipped(line: Str) -> Bool { line.trim_chars(spaces).get(0) is none | some('#') }

fn parse_step(line: Str) -> Step fails Mistake {
  owned = split_words(line)
  words = owned.map(word => word[..])
  given = cli.parse<StepWords>("flyrail", words) catch e {
    fail if e.reason is :help { Mistake.not_a_step } else { Mistake.wrong_words(e) }
  }

  :step(step) = given.command.request() else fail Mistake.not_a_step
  if arguments.repeated_option(words) is some(option) { fail Mistake.given_twice(option) }
  step
}

fn split_words(line: Str) -> List<Text> fails Mistake {
  var scanner = scan.new(line), words = List<Text>()
  loop {
    scanner.skip_while(spaces)
    if scanner.is_at_end() { return words }
    if scanner.peek() is some('\'' | '‘' | '’' | '“' | '”') { fail Mistake.wrong_quote }
    if scanner.eat("\"") {
      words.push(rest_of_quoted_word(edit scanner))
    } else {
      words.push(scanner.eat_until_one_of(spaces))
    }
  }
}

fn rest_of_quoted_word(edit scanner: scan.Scanner) -> Text fails Mistake {
  var word = ""
  loop {
    word += scanner.eat_until('"')
    if not scanner.eat("\"") { fail Mistake.unclosed_quote }
    if not scanner.eat("\"") { break }
    word += "\""
  }

  if scanner.peek_byte() is some(next) and not spaces.has(next) { fail Mistake.text_after_quote }
  word
}
