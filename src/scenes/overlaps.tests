// Commands that run at the same time.
import sim
import tasks
import server/scenarios { check_concurrent, run_command, write_file }
import ../main { with_machine }
import ./helpers { changeover_plan, hardware, long_name, printed, with_rail }

// The first two can't both fit on set 1's arbor.
table Concurrent | command: Text {
  hang           | "book hang 1 wall 150 --add 6"
  bricks         | "book bricks 1 --add 1"
  checkpoint     | "book hang 2 {long_name} 50 --add 2"
  status         | "book status"
}

test "two commands at once act as if one ran after the other" with scenarios {
  set_time_limit(120s)
  first = each(Concurrent.all)
  second = each(Concurrent.all)

  // A command gives up if the other stays paused with the log open for the whole of its wait.
  with_rail(() => {
    check_concurrent(first.command, second.command, reads: ["book status"], busy: ["is busy"])
  })
}

test "a weighing and another command on its pipe act as if one ran after the other" with scenarios {
  set_time_limit(120s)
  weigh = "book weigh 1 drop 300 --add 2"
  other = each("book weigh 1 drop 50", "book move 1 drop 2", "book hang 1 wall 300")
  (first, second) = each((weigh, other), (other, weigh))
  with_rail(() => {
    check_concurrent(first, second, reads: ["book status"], busy: ["is busy"])
  })
}

test "no question sees part of a plan, and no entry comes between its own" with scenarios {
  set_time_limit(120s)
  sim.set_max_delay(0ms)  // So that every entry has the same time.
  plan = "book plan plan.txt"
  other =
    each("book audit", "book plan plan.txt --try", "book move 1 drop 2", "book opening Hamlet")
  (first, second) = each((plan, other), (other, plan))
  with_rail(() => {
    write_file("plan.txt", changeover_plan)
    check_concurrent(first, second, reads: ["book changes 1 --show Lear"], busy: ["is busy"])
  })
}

test "a logbook that's being started is never taken for one that has lost a file" with scenarios {
  set_time_limit(120s)
  (first, second) = each(
    ("status", "install 1 {hardware}"),
    ("install 1 {hardware}", "status"),
    ("install 1 {hardware}", "install 2 {hardware}"),
  )
  with_machine(() => {
    check_concurrent("book {first}", "book {second}", reads: ["book status"], busy: ["is busy"])
  })
}

test "commands that overlap wait their turn, and together can't overfill an arbor" with scenarios {
  with_rail(() => {
    exit_codes = tasks.map([1, 2, 3, 4, 5], piece => {
      run_command("book hang 1 piece{piece} 50 --add 2").exit_code
    })

    expect exit_codes.sorted() == [0, 0, 0, 1, 1]
    expect printed("status 1")[0] == "set 1: pipe 250 lb, 10 bricks, even, in weight"
  })
}

test "of commands that overlap with names alike, just one is recorded" with scenarios {
  (command, weight) = each(("opening", ""), ("hang 2", "5"))
  with_rail(() => {
    exit_codes = tasks.map(["lear", "Lear", "LEAR"], name => {
      run_command("book {command} {name} {weight}").exit_code
    })

    expect exit_codes.sorted() == [0, 1, 1]
  })
}
