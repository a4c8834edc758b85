// Logbooks whose files are missing, cut short or from another logbook.
import server/scenarios { CommandResult, read_file, remove_file, run_command, write_file }
import ../main { with_machine }
import ./helpers {
  contents, copy_folder, damaged, hardware, has_tallied, is_checkpointed, log, log_files, long_name,
  printed, run_after_wait, saved_files, tally_file, with_copy, with_rail,
}

const every_command: List<Text> = [
  "out",
  "status",
  "audit",
  "changes 1",
  "fit 5",
  "bricks 2 --add 1",
  "opening Hamlet",
  "install 3 {hardware}",
  "move 1 drop 2",
  "plan plan.txt",
  "plan plan.txt --try",
]

test "every command says which file is missing, and none touches the other" with scenarios {
  has_checkpoint = each(false, true)
  lost = each(log_files)
  with_rail(() => {
    if has_checkpoint { log(["hang 1 {long_name} 150 --add 6"]) }
    expect is_checkpointed() == has_checkpoint
    audit = printed("audit")
    remove_file("book/{lost}")
    write_file("plan.txt", "install 3 {hardware}")
    left = saved_files()

    for command in every_command {
      expect run_command("book {command}") == damaged("{lost} is missing")
      expect saved_files() == left
    }

    // This is README.md's last resort. It only works if the file that's left has the season.
    write_file("book/{lost}", [])
    if lost == if has_checkpoint { "rail.0" } else { "rail.1" } {
      expect printed("audit") == audit
    } else {
      for command in ["audit", "install 3 {hardware}"] {
        result = run_command("book {command}")
        expect result.exit_code == 3 and result.stderr.contains("is damaged")
      }
    }
  })
}

test "a logbook that has lost its last entry is refused, and left as it is" with scenarios {
  with_rail(() => {
    log(["hang 1 wall 200"])
    whole = contents("book/rail.0")
    write_file("book/rail.0", whole[..whole.find_bytes("wall") else panic("it was logged")])
    left = saved_files()

    refusal = damaged("it ends at entry 3, but entry 4 was confirmed")
    for command in ["out", "audit", "fit 300", "bricks 2 --add 1", "install 3 {hardware}"] {
      expect run_command("book {command}") == refusal
      expect saved_files() == left
    }

    // This is README.md's last resort.
    remove_file(tally_file)
    expect run_command("book hang 1 wall 200").stdout.starts_with("entry 4: ")
    expect printed("out")[1].ends_with("200 lb pipe-heavy  OUT OF WEIGHT")
  })
}

test "another logbook's file is refused by every command, however many entries it has"
    with scenarios {
  more = each(0, 3)
  with_copy(() => {
    log(["hang 1 wall 900"])
    for command in ["hang 1 wall 20"] + List.filled(more, "bricks 1 --add 1") {
      expect run_command("copy {command}").exit_code == 0
    }

    refusal = damaged("its entries up to entry 2 aren't the ones that were confirmed")
    swap_in = contents("copy/rail.0")
    expect run_after_wait("bricks 1 --add 1", _ => write_file("book/rail.0", swap_in)) == refusal
    expect contents("book/rail.0") == swap_in

    write_file("plan.txt", "install 3 {hardware}")
    left = saved_files()
    for command in every_command {
      expect run_command("book {command}") == refusal
      expect saved_files() == left
    }

    // This is README.md's last resort.
    remove_file(tally_file)
    expect run_command("book audit").exit_code == 0
    log(["weigh 1 wall 900"])
    expect printed("fit 700") == ["no set can take 700 lb"]
  })
}

test "a tally that only has a count works as before, and protects from the next change on"
    with scenarios {
  with_copy(() => {
    log(["hang 1 wall 900"])
    audit = printed("audit")
    write_file(tally_file, `{"entries":3}`)
    expect run_command("book out") == damaged("it ends at entry 2, but entry 3 was confirmed")
    write_file(tally_file, `{"entries":2}`)
    expect printed("audit") == audit

    // The two end with the same entry.
    expect printed("opening Lear") == ["entry 3: Lear opened"]
    for command in ["hang 1 wall 20", "opening Lear"] {
      expect run_command("copy {command}").exit_code == 0
    }

    write_file("book/rail.0", contents("copy/rail.0"))
    expect run_command("book out")
      == damaged("its entries up to entry 3 aren't the ones that were confirmed")

    copy_folder("copy", "book")
    expect printed("audit") == run_command("copy audit").stdout.lines().map(line => Text(line))
  })
}

test "a logbook with no tally is used with a warning, until a change starts one" with scenarios {
  with_rail(() => {
    stdout = run_command("book audit").stdout
    remove_file(tally_file)
    stderr = "flyrail: rail.tally is missing, so check that this logbook has its latest entries\n"
    expect run_command("book audit") == CommandResult { stdout, stderr }
    expect read_file(tally_file) is none

    expect run_command("book opening Hamlet")
      == CommandResult { stdout: "entry 4: Hamlet opened\n", stderr }
    expect has_tallied(4)
    expect printed("out") == ["no set is out of weight"]
  })
}

test "the empty files that a crash in the first install leaves are no logbook" with scenarios {
  left = each(log_files[..1], log_files[1..], log_files[..])
  with_machine(() => {
    for name in left { write_file("book/{name}", []) }
    for command in ["out", "bricks 1 --add 1", "opening Hamlet", "out"] {
      result = run_command("book {command}")
      expect result.exit_code == 3
      expect result.stderr.ends_with("there's no logbook in book. Installing a set starts one\n")
    }

    expect run_command("book install 1 {hardware}").stdout.starts_with("entry 1: ")
  })
}
