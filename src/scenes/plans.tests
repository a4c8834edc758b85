// Plans: reading their files, trying them and logging them.
import io
import sim
import server/scenarios { CommandResult, main_host, run_command, write_file }
import ../main { with_machine }
import ./helpers {
  big_hardware, copy_folder, expect_failed_plan, expect_refused, hardware, log, printed,
  saved_files, with_plan, with_rail,
}

// Runs a scene on a rail with three sets, on which Hamlet has opened.
fn with_hamlet(scene: fn()) {
  plan: List<Text> = [
    "# The rail, and Hamlet",
    "install 1 {big_hardware}",
    "install 3 --rating 1000 --capacity 10 --brick 25 --tolerance 15",
    "install 2 --rating 600 --capacity 20 --brick 12.5 --tolerance 10",
    "",
    `hang 1 "Act 2 drop" 200 --add 8`,
    "hang\t2  \"6\"\" fresnel\"\t12 --add=1",
    "opening Hamlet",
  ]
  report: List<Text> = [
    "entry 1: set 1: installed, rated for 1000 lb, holds 30 bricks of 25 lb, tolerance 15 lb",
    "entry 2: set 3: installed, rated for 1000 lb, holds 10 bricks of 25 lb, tolerance 15 lb",
    "entry 3: set 2: installed, rated for 600 lb, holds 20 bricks of 12.5 lb, tolerance 10 lb",
    "entry 4: set 1: hung Act 2 drop (200 lb), added 8 bricks",
    `entry 5: set 2: hung 6" fresnel (12 lb), added 1 brick`,
    "entry 6: Hamlet opened",
    "set 1: pipe 200 lb, 8 bricks, even, in weight",
    "set 2: pipe 12 lb, 1 brick, 0.5 lb arbor-heavy, in weight",
    "set 3: pipe 0 lb, 0 bricks, even, in weight",
  ]
  with_plan(plan, report, scene)
}

fn planned(text: Str) -> List<Text> {
  write_file("plan.txt", text)
  printed("plan plan.txt")
}

test "a plan's steps become ordinary entries" with scenarios {
  with_hamlet(() => {
    expect_refused(
      "move 1 'Act 2 drop' 3 --pull 8 --add 11",
      "set 3: the arbor would be over a capacity of 10 bricks (it has 0)",
    )
    expect printed("move 1 'Act 2 drop' 3 --add 8") == [
      "entry 7: set 1: struck Act 2 drop",
      "entry 8: set 3: hung Act 2 drop (200 lb), added 8 bricks",
      "set 1: pipe 0 lb, 8 bricks, 200 lb arbor-heavy, OUT OF WEIGHT",
      "  to put it in weight, pull 8 bricks",
      "set 3: pipe 200 lb, 8 bricks, even, in weight",
    ]

    from_windows = [
      "\u{feff}lockout 3 \"King Lear\" --heavy pipe --up-to 50",
      "bricks 3 --pull 2",
      "  # Too little for set 1",
      `lockout 1 "King Lear" --heavy arbor --up-to 100`,
      `opening "King Lear"`,
    ].join("\r\n")
    expect planned(from_windows) == [
      "entry 9: set 3: locked out for King Lear, up to 50 lb pipe-heavy",
      "entry 10: set 3: pulled 2 bricks",
      "entry 11: set 1: locked out for King Lear, up to 100 lb arbor-heavy",
      "entry 12: King Lear opened",
      "set 1: pipe 0 lb, 8 bricks, 200 lb arbor-heavy, OUT OF WEIGHT",
      "set 3: pipe 200 lb, 6 bricks, 50 lb pipe-heavy, locked out",
    ]
    expect printed("changes 3 --show Hamlet")[2..5].map(line => line.cut(',').0)
      == ["entry 8", "entry 9", "entry 10"]
    expect printed("audit").has("replayed 12 entries, and the result matches the rail on record:")
  })
}

test "--try reports by line, with advice, and changes no file" with scenarios {
  with_hamlet(() => {
    write_file(
      "lear.txt",
      [
        "# Hamlet to Lear",
        `move 1 "Act 2 drop" 2 --pull 8 --add 18`,
        "",
        `hang 3 "20' wall" 400 --add 10`,
        "hang 1 scrim 62.5\n",
      ].join("\n"),
    )
    files = saved_files()
    expect printed(each("plan lear.txt --try", "plan --try lear.txt")) == [
      "line 2: set 1: struck Act 2 drop, pulled 8 bricks",
      "line 2: set 2: hung Act 2 drop (200 lb), added 18 bricks",
      "line 4: set 3: hung 20' wall (400 lb), added 10 bricks",
      "line 5: set 1: hung scrim (62.5 lb)",
      "set 1: pipe 62.5 lb, 0 bricks, 62.5 lb pipe-heavy, OUT OF WEIGHT",
      "  to put it in weight, add 2 bricks",
      "set 2: pipe 212 lb, 19 bricks, 25.5 lb arbor-heavy, OUT OF WEIGHT",
      "  to put it in weight, pull 2 bricks",
      "set 3: pipe 400 lb, 10 bricks, 150 lb pipe-heavy, OUT OF WEIGHT",
      "  no count of bricks would put it in weight",
      "tried only: nothing was recorded",
    ]
    expect run_command("book plan lear.txt --try --try")
      == CommandResult { exit_code: 2, stderr: "flyrail: --try was given twice (see --help)\n" }
    expect saved_files() == files
  })
}

test "--try starts no logbook" with scenarios {
  with_machine(() => {
    write_file("plan.txt", "install 1 {hardware}")
    expect printed("plan plan.txt --try") == [
      "line 1: set 1: installed, rated for 500 lb, holds 10 bricks of 25 lb, tolerance 15 lb",
      "set 1: pipe 0 lb, 0 bricks, even, in weight",
      "tried only: nothing was recorded",
    ]
    main_host().run_function(() => { expect not io.exists("book") })
  })
}

test "a plan stops at the first step that's refused, and records nothing" with scenarios {
  with_hamlet(() => {
    expect_failed_plan(
      "hang 3 cyc 100 --add 4\nhang 1 Cyc 100 --add 4\n# The names would now meet.\n"
        + "move 1 Cyc 3 --pull 4 --add 4\n",
      1,
      "line 4: refused: set 3: cyc is already on the pipe",
    )
    expect_failed_plan(
      "move 1 \"Act 2 drop\" 2\nopening Lear\n\nopening LEAR\nrelease 9",
      1,
      "line 4: refused: Lear has already opened",
    )
  })
}

test "a plan's whole file is checked before any rule is" with scenarios {
  with_hamlet(() => {
    expect_failed_plan(
      "bricks 1 --add 1\nstrike 3 cyc\nhang 3 cyc 100 --add 2 --add 2\n",
      2,
      "line 3: --add was given twice",
    )
    expect_failed_plan(
      "release 1\nstatus\n",
      2,
      "line 2: a step has to be a change to the rail, or an opening",
    )
    expect_failed_plan("\nopening \"Lear\nstatus", 2, "line 2: a quote isn't closed")
    expect_failed_plan("hang 1 wall 0", 2, "line 1: WEIGHT: has to be more than 0")
    expect_failed_plan("# Nothing yet\n", 2, "the plan has no steps")
    expect_failed_plan(
      concat(["opening Caf", [0xe9]]),
      2,
      `can't read the plan: "plan.txt": it isn't UTF-8 text`,
    )
    expect run_command("book plan missing.txt").exit_code == 2
  })
}

test "a plan with a lone CR is refused, even in a comment" with scenarios {
  with_rail(() => {
    reason = "there's a line break in it that isn't LF or CRLF"
    expect_failed_plan("# Lear\rhang 1 a 100\nhang 1 b 5", 2, "line 1: {reason}")
    expect_failed_plan(
      "bricks 1 --add 1\n# Lear\rhang 1 scrim 20\nhang 1 leko 5\n",
      2,
      "line 2: {reason}",
    )
  })
}

test "the wrong quotes in a plan don't make a new name" with scenarios {
  with_rail(() => {
    log(["hang 1 border 50 --add 2", "opening Lear"])
    reason = "a word can't begin with a single or curly quote. Use straight double quotes"
    expect_failed_plan("bricks 1 --add 2\n\nhang 1 'border' 50\n", 2, "line 3: {reason}")
    expect_failed_plan("opening “Lear”\n", 2, "line 1: {reason}")

    expect planned("# “Lear” to 'Tis Pity\r\nhang 1 20' 10\r\nopening \"'Tis Pity\"\r\n") == [
      "entry 6: set 1: hung 20' (10 lb)",
      "entry 7: 'Tis Pity opened",
      "set 1: pipe 160 lb, 6 bricks, 10 lb pipe-heavy, in weight",
    ]
    expect printed("opening “Hamlet”") == ["entry 8: “Hamlet” opened"]
  })
}

test "only a plan that begins with install, and is accepted, starts a logbook" with scenarios {
  with_machine(() => {
    no_logbook = "there's no logbook in book. Installing a set starts one"
    expect_failed_plan("opening Lear\ninstall 1 {hardware}", 3, no_logbook)
    expect_failed_plan("install 1 {hardware}\nrelease 2", 1, "line 2: refused: there's no set 2")
    expect_failed_plan("", 2, "the plan has no steps")
    main_host().run_function(() => { expect not io.exists("book") })
  })
}

// Set 3 isn't installed at first. Most of these fit after some others, and not after the rest.
table Sample | words: Text {
  install    | "install 3 {hardware}"
  rerate     | "rerate 2 --rating 150 --capacity 6 --brick 20 --tolerance 5"
  hang       | "hang 2 wall 60 --add 2"
  hang_alike | "hang 2 Drop 10"
  strike     | "strike 2 wall --pull 1"
  weigh      | "weigh 1 drop 160 --add 1"
  weigh_wall | "weigh 2 wall 45"
  add        | "bricks 1 --add 2"
  lockout    | "lockout 2 Lear --heavy pipe --up-to 50"
  release    | "release 2"
  opening    | "opening Lear"
  move_over  | "move 1 drop 2 --pull 2 --add 3"
  move_back  | "move 2 drop 1"
  move_on    | "move 2 wall 3 --add 1"
}

type Samples = List<Sample> where 1 <= it.size <= 10

// What a line of a report says, without its entry or line.
fn unnumbered(line: Str) -> Text {
  if line.starts_with("entry ") or line.starts_with("line ") {
    line.cut(':').1 else ""
  } else {
    line
  }
}

test "a plan does what its steps do one by one, and what --try foretold" (samples: Samples)
    with scenarios {
  set_time_limit(120s)
  sim.set_max_delay(0ms)  // So that every entry has the same time.
  with_rail(() => {
    copy_folder("book", "twin")

    // The plan keeps the steps that the twin accepts. One that it refuses is tried as a last step.
    var plan = "", entries = List<Text>()
    for sample in samples {
      alone = run_command("twin {sample.words}")
      if alone.exit_code == 0 {
        plan += "{sample.words}\n"
        for line in alone.stdout.lines() {
          if line.starts_with("entry ") { entries.push(line) }
        }
      } else {
        reason = alone.stderr.trim_prefix("flyrail: ").trim()
        expect_failed_plan(plan + sample.words, 1, "line {plan.count("\n") + 1}: {reason}")
      }
    }

    if plan.is_empty() { return }
    write_file("plan.txt", plan)
    foretold = printed("plan plan.txt --try").map(line => unnumbered(line))
    report = printed("plan plan.txt")
    expect foretold == report.map(line => unnumbered(line)) + ["tried only: nothing was recorded"]
    expect report[..entries.size] == entries
    for question in ["audit", "status 1", "status 2"] {
      expect run_command("book {question}") == run_command("twin {question}")
    }
  })
}
