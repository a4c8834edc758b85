// The message and the exit code for each way that a command can fail.
pub module

import cli
import io
import system
import journal/trouble { Trouble }
import rigging/history { Discrepancy }
import rigging/lineset
import rigging/season { Refusal }
import ./arguments { WrongArguments }
import ./plans { BadPlan, Mistake }
import ./words

pub fn report_wrong_arguments(wrong: WrongArguments) -> u8 {
  match wrong {
    :given_twice(option) => report(2, "{given_twice(option)} (see --help)")
    :wrong_words(e) => cli.report(e)  // This exits with 2 as well.
  }
}

fn given_twice(option: Str) -> Text { "{option} was given twice" }

pub fn report_refusal(refusal: Refusal) -> u8 {
  claim result == 1

  report(1, "refused: {reason(refusal)}")
}

pub fn report_refused_line(line: Int, refusal: Refusal) -> u8 {
  claim result == 1

  report(1, "line {line}: refused: {reason(refusal)}")
}

fn reason(refusal: Refusal) -> Text {
  match refusal {
    :no_such_set(set) => "there's no set {set}"
    :already_installed(set) => "set {set} is already installed"
    :by_set(set, why) => "set {set}: {set_reason(why)}"
    :already_opened(show) => "{show} has already opened"
    :no_opening(some(show)) => "no opening night is on record for {show}"
    :no_opening(none) => "no opening night is on record"
  }
}

fn set_reason(refusal: lineset.Refusal) -> Text {
  match refusal {
    :over_rating(load, rating) =>
      "the pipe would be over a rating of {words.pounds(rating)} (it has {words.pounds(load)})"
    :overloaded(piece, weight, excess, rating) =>
      "with {piece} at {words.pounds(weight)} the pipe carries {words.total(rating, excess)}, "
        + "{words.pounds(excess)} over its rating of {words.pounds(rating)}. This isn't recorded, "
        + "so don't go by out or fit for this set. Take load off, log that, and weigh again"
    :over_capacity(bricks, capacity) =>
      "the arbor would be over a capacity of {words.bricks(capacity)} (it has {bricks})"
    :too_few_bricks(bricks) => "the arbor has only {words.bricks(bricks)}"
    :already_hung(piece) => "{piece} is already on the pipe"
    :not_hung(piece) => "{piece} isn't on the pipe"
    :already_locked_out(show) => "it's already locked out for {show}"
    :not_locked_out => "it isn't locked out"
  }
}

pub fn report_bad_plan(bad: BadPlan) -> u8 {
  claim result == 2

  match bad {
    :unreadable(e) => report(2, "can't read the plan: {e}")
    :no_steps => report(2, "the plan has no steps")
    :bad_line(line, mistake) => report(2, "line {line}: {mistake_in_step(mistake)}")
  }
}

fn mistake_in_step(mistake: Mistake) -> Text {
  match mistake {
    :odd_line_break => "there's a line break in it that isn't LF or CRLF"
    :unclosed_quote => "a quote isn't closed"
    :text_after_quote => "a closing quote has to end its word"
    :wrong_quote => "a word can't begin with a single or curly quote. Use straight double quotes"
    :not_a_step => "a step has to be a change to the rail, or an opening"
    :given_twice(option) => given_twice(option)
    :wrong_words(e) => "{e}"
  }
}

pub fn report_trouble(folder: Str, trouble: Trouble) -> u8 {
  claim result == if trouble is :maybe_saved(_) { 4 } else { 3 }

  match trouble {
    :no_logbook => report(3, "there's no logbook in {folder}. Installing a set starts one")
    :missing_file(name) => report_damage(folder, "{name} is missing")
    :lost_entries(found, confirmed) =>
      report_damage(folder, "it ends at entry {found}, but entry {confirmed} was confirmed")
    :other_entries(last) =>
      report_damage(folder, "its entries up to entry {last} aren't the ones that were confirmed")
    :replaced_while_waiting => {
      cause = "was restored or damaged while this change waited"
      report(3, "the logbook in {folder} {cause}. Check that it has its latest entries")
    }
    :busy => report(3, "the logbook in {folder} is busy with another command. Try again")
    :unreadable(e) => report_unreadable(folder, "{e}")
    :not_saved(e) => report(3, "nothing was recorded: {e}")
    :maybe_saved(e) =>
      report(4, "the entry may have been recorded, so look before you repeat it: {e}")
  }
}

pub fn report_broken_history(folder: Str) -> u8 {
  claim result == 3

  report_unreadable(folder, "an entry breaks the rules. An audit says which")
}

fn report_unreadable(folder: Str, cause: Str) -> u8 {
  report(3, "can't open the logbook in {folder}: {cause}")
}

fn report_damage(folder: Str, damage: Str) -> u8 {
  report(3, "the logbook in {folder} is damaged: {damage}. Restore a backup")
}

pub fn report_discrepancy(found: Discrepancy) -> u8 {
  claim result == 3

  match found.position {
    some(position) => report(3, "the audit failed: entry {position + 1} breaks the rules")
    none => report(3, "the audit failed: the entries don't add up to the rail on record")
  }
}

pub fn report_lost_output(e: io.Error) -> u8 {
  if e.reason is :closed { return 141 }  // The reader has had enough, as with `| head`.
  report(5, "the command was carried out, but its output was lost: {e}")
}

fn report(exit_code: u8, message: Str) -> u8 {
  io.report(exit_code, "flyrail: {system.unquoted_line(message)}")
}
