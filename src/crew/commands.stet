// Carries out one command.
pub module

import cli
import journal/logbook
import journal/reading
import journal/trouble { Trouble }
import rigging/changeover { Move, RefusedStep, Step }
import rigging/history { BrokenHistory, Discrepancy }
import rigging/season { Refusal, Season }
import ./arguments { Bricks, Command, Question, Transfer }
import ./plans { BadPlan, Plan }
import ./reports

// The first step of a plan that the rules refuse.
pub data RefusedLine { line: Int, refusal: Refusal }

// Returns what to print. The logbook is closed by then, so a slow reader holds nobody up.
pub fn run(folder: Path, command: Command<cli.File>) -> Text
    fails Refusal | RefusedLine | BadPlan | Trouble | BrokenHistory | Discrepancy {
  // A question never opens the logbook for writing.
  claim if is_question(command) {
    logbook.open never called and logbook.open_or_create never called
  }

  // A change is confirmed only once it has been recorded.
  claim if succeeds and not is_question(command) { logbook.Logbook.record returned _ }

  // Neither half of a pair is dropped or altered on its way from the command to the logbook.
  claim before logbook.Logbook.record(_, steps, _) {
    match command {
      :hang(set, piece, weight, Bricks { add, pull }) =>
        steps == [:log(:change(set, :hang(piece, weight, (add else 0) - (pull else 0))))]
      :strike(set, piece, Bricks { add, pull }) =>
        steps == [:log(:change(set, :strike(piece, (add else 0) - (pull else 0))))]
      :weigh(set, piece, weight, Bricks { add, pull }) =>
        steps == [:log(:change(set, :weigh(piece, weight, (add else 0) - (pull else 0))))]
      :move(Transfer { from, piece, to, pull, add }) =>
        steps == [:move(Move { from, piece, to, pulled: pull else 0, added: add else 0 })]
      :plan(_, _) => any plans.read returned plan { steps == plan.lines.map(line => line.step) }
      else => true
    }
  }

  // A trial works out the same steps, by the function that recording them uses.
  claim if succeeds and command is :plan(_, _) {
    any plans.read returned plan {
      any changeover.outcome(_, steps, _) returned _ { steps == plan.lines.map(line => line.step) }
    }
  }

  claim never uses files except [
    files.read,
    logbook.open,
    logbook.open_or_create,
    logbook.Logbook.record,
  ]

  match command.request() {
    :step(step) => record_step(folder, step)
    :plan(file, is_trial) => run_plan(folder, plans.read(file.path()), is_trial)
    :question(question) => answer(reading.existing_season(folder), question)
  }
}

// This is apart from Command.request, so that the claims would catch a slip there.
spec fn is_question(command: Command<cli.File>) -> Bool {
  command is :audit | :status(_) | :out | :changes(_, _) | :fit(_)
    or (command is :plan(_, trial) and trial.is_trial)
}

fn answer(season: Season, question: Question) -> Text {
  match question {
    :status(none) => reports.rail(season)
    :status(some(set)) => reports.one_set(season, set)
    :out => reports.out_of_weight(season)
    :changes(set, show) => reports.changes(season, set, show)
    :fit(weight) => reports.fit(season, weight)
    :audit => reports.audit(season)
  }
}

fn record_step(folder: Path, step: Step) -> Text {
  record(folder, [step], (season, first) => match step {
    :log(event) => reports.confirmation(season, event)
    :move(_) => reports.changeover(season, first)
  }) catch RefusedStep(refused) {
    fail refused.refusal
  }
}

fn run_plan(folder: Path, plan: Plan, is_trial: Bool) -> Text {
  {
    if is_trial { try_plan(folder, plan) } else { record(folder, plan.steps(), reports.changeover) }
  } catch RefusedStep(refused) {
    fail RefusedLine { line: plan.lines[refused.index].number, refusal: refused.refusal }
  }
}

fn try_plan(folder: Path, plan: Plan) -> Text {
  steps = plan.steps()
  season = if can_start_logbook(steps) {
    reading.season_or_empty(folder)
  } else {
    reading.existing_season(folder)
  }

  outcome = changeover.outcome(season, steps, Clock.now())
  reports.trial(outcome, season.entries.size, plan.entry_lines())
}

// `report` is given the season, and the position of the first new entry.
fn record<E>(folder: Path, steps: [Step], report: fn(Season, Size) -> Text fails E) -> Text {
  var book = if can_start_logbook(steps) {
    logbook.open_or_create(folder, steps)
  } else {
    logbook.open(folder)
  }

  first = book.season.entries.size
  book.record(steps, Clock.now())
  report(book.season, first)
}

fn can_start_logbook(steps: [Step]) -> Bool { steps is [:log(:install(_, _)), ..] }
