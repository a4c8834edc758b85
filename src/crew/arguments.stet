// The command line. The comments beside the fields and cases are its help.
pub module

import cli
import unicode
import rigging/changeover { Move, Step }
import rigging/lineset { Change, Lockout, Side }
import rigging/measures { BrickCount, Limits, Name, PositiveWeight, SetNumber, Weight }

// Keeps a fly rail's logbook in a folder. Weights are in pounds, to a tenth.
pub data Arguments { logbook: cli.File, command: Command<cli.File> }

// A line of a plan. It's read as a command is, but can't choose a file.
pub data StepWords { command: Command<Text> }

pub type Command<F> =
  | install(set: SetNumber, Limits)  // add an empty lineset
  | rerate(set: SetNumber, Limits)  // correct a set's limits
  | hang(set: SetNumber, piece: NewName, weight: PositiveWeight, Bricks)  // hang a piece and bricks
  | strike(set: SetNumber, piece: Name, Bricks)  // strike a piece and bricks
  | weigh(set: SetNumber, piece: Name, weight: PositiveWeight, Bricks)  // correct a piece's weight
  | bricks(set: SetNumber, SomeBricks)  // add or pull bricks alone
  | lockout(set: SetNumber, show: NewName, Allowance)  // lock a set out of balance
  | release(set: SetNumber)  // end a set's lockout
  | opening(show: NewName)  // log a show's opening night
  | move(Transfer)  // move a piece to another set
  | plan(file: F, Trial)  // log a file of steps, all or none
  | status(set: SetNumber?)  // show the rail, or one set
  | out  // list sets out of weight
  | changes(set: SetNumber, Since)  // show changes since opening
  | fit(weight: PositiveWeight)  // find sets for a new piece
  | audit  // replay the season, read-only

// Name only rules out ASCII spaces. It can't be narrowed, since a logbook may already have a name
// that ends in another kind, which still has to be read, struck and asked about.
pub type NewName = Name where it == unicode.trim(it), "can't have a space at either end"

pub data Bricks {
  add: BrickCount?,   // bricks that go on the arbor
  pull: BrickCount?,  // bricks that come off the arbor
} where add is none or pull is none, "give --add or --pull, and not both"

pub type SomeBricks = Bricks where it.added() != 0, "give --add or --pull, with 1 or more bricks"

pub data Transfer {
  from: SetNumber,
  piece: Name,
  to: SetNumber,
  pull: BrickCount?,  // bricks that come off FROM's arbor
  add: BrickCount?,   // bricks that go on TO's arbor
} where from != to, "FROM and TO have to be different sets"

pub data Allowance {
  heavy: Side,            // the side that may be heavy
  up_to: PositiveWeight,  // how much heavier it may be
}

pub data Trial {
  is_trial: Bool,  // show what the plan would do, and record nothing
}

pub data Since {
  show: Name?,  // count from this show's opening night, and not the latest one
}

pub Arguments is cli.Cli { logbook as "LOGBOOK", command as "COMMAND" }
pub StepWords is cli.Cli { command as "COMMAND" }

Bricks is cli.Cli { add as "--add BRICKS", pull as "--pull BRICKS" }

Transfer is cli.Cli {
  from as "FROM", piece as "PIECE", to as "TO", pull as "--pull BRICKS", add as "--add BRICKS"
}

Trial is cli.Cli { is_trial as "--try" }
Since is cli.Cli { show as "--show SHOW" }
Allowance is cli.Cli { heavy as "--heavy", up_to as "--up-to LB" }

pub type WrongArguments = given_twice(option: Text) | wrong_words(cli.Error)

pub fn read() -> Arguments fails WrongArguments {
  // `repeated_option` would find any repeat, but only if nothing else is wrong. `reject_repeats`
  // stops at one, so that it's reported ahead of any mistake that follows it.
  given = cli.read<Arguments>("flyrail", reject_repeats: true) catch e {
    if e.reason is :repeated { fail WrongArguments.given_twice("{e.name}") }
    fail WrongArguments.wrong_words(e)
  }

  option = repeated_option(Env.args().map(word => word[..])) else return given
  fail WrongArguments.given_twice(option)
}

// cli.read lets a flag be repeated, and cli.parse any option. In words that they've accepted, each
// one that starts with two dashes is an option, until `--`. No command has an option with one dash.
internal fn repeated_option(words: [Str]) -> Text? {
  var seen = Set<Text>()
  for word in words {
    if word == "--" { break }
    (option, _) = word.cut('=')
    if option.starts_with("--") and not seen.add(option) { return option }
  }

  none
}

// What a command asks for. Only a step can be a line of a plan.
internal type Request<F> = step(Step) | plan(file: F, is_trial: Bool) | question(Question)

internal type Question =
  | status(set: SetNumber?)
  | out
  | changes(set: SetNumber, show: Name?)
  | fit(weight: PositiveWeight)
  | audit

internal fn Command.request(take self) -> Request<F> {
  match take self {
    :install(set, limits) => :step(:log(:install(set, limits)))
    :rerate(set, limits) => :step(change(set, :rerate(limits)))
    :hang(set, piece, weight, bricks) => :step(change(set, :hang(piece, weight, bricks.added())))
    :strike(set, piece, bricks) => :step(change(set, :strike(piece, bricks.added())))
    :weigh(set, piece, weight, bricks) => :step(change(set, :weigh(piece, weight, bricks.added())))
    :bricks(set, bricks) => :step(change(set, :shift_bricks(bricks.added())))
    :lockout(set, show, Allowance { heavy, up_to }) =>
      :step(change(set, :lock_out(Lockout { show, heavy, up_to })))
    :release(set) => :step(change(set, :release))
    :opening(show) => :step(:log(:opening(show)))
    :move(Transfer { from, piece, to, pull, add }) =>
      :step(:move(Move { from, piece, to, pulled: pull else 0, added: add else 0 }))
    :plan(file, trial) => :plan(file, trial.is_trial)
    :status(set) => :question(:status(set))
    :out => :question(:out)
    :changes(set, since) => :question(:changes(set, since.show))
    :fit(weight) => :question(:fit(weight))
    :audit => :question(:audit)
  }
}

fn change(set: SetNumber, take made: Change) -> Step { :log(:change(set, made)) }

// It's negative if bricks are pulled.
fn Bricks.added(self) -> Int { (@add else 0) - (@pull else 0) }
