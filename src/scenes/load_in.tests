// One short season, from its first plan on, with each answer in full.
import server/scenarios { run_command, write_file }
import ./helpers { damaged, expect_refused, printed, tally_file, with_plan }

test "a load-in is logged, asked about and corrected, until its tally is spoiled" with scenarios {
  plan: List<Text> = [
    "install 1 --rating 1000 --capacity 30 --brick 25 --tolerance 15",
    "install 2 --rating 600 --capacity 20 --brick 12.5 --tolerance 10",
    "install 10 --rating 500 --capacity 10 --brick 25 --tolerance 15",
    "hang 1 drop 200 --add 6",
    "lockout 1 Hamlet --heavy pipe --up-to 50",
    "hang 2 leko 35 --add 2",
    "bricks 10 --add 1",
    "rerate 10 --rating 400 --capacity 8 --brick 25 --tolerance 12.5",
  ]
  report: List<Text> = [
    "entry 1: set 1: installed, rated for 1000 lb, holds 30 bricks of 25 lb, tolerance 15 lb",
    "entry 2: set 2: installed, rated for 600 lb, holds 20 bricks of 12.5 lb, tolerance 10 lb",
    "entry 3: set 10: installed, rated for 500 lb, holds 10 bricks of 25 lb, tolerance 15 lb",
    "entry 4: set 1: hung drop (200 lb), added 6 bricks",
    "entry 5: set 1: locked out for Hamlet, up to 50 lb pipe-heavy",
    "entry 6: set 2: hung leko (35 lb), added 2 bricks",
    "entry 7: set 10: added 1 brick",
    "entry 8: set 10: now rated for 400 lb, holds 8 bricks of 25 lb, tolerance 12.5 lb",
    "set 1: pipe 200 lb, 6 bricks, 50 lb pipe-heavy, locked out",
    "set 2: pipe 35 lb, 2 bricks, 10 lb pipe-heavy, in weight",
    "set 10: pipe 0 lb, 1 brick, 25 lb arbor-heavy, OUT OF WEIGHT",
    "  to put it in weight, pull 1 brick",
  ]
  with_plan(plan, report, () => {
    expect printed("status") == [
      "set    pipe   rating  bricks  difference         state",
      "  1  200 lb  1000 lb    6/30  50 lb pipe-heavy   locked out "
        + "(lockout for Hamlet, up to 50 lb pipe-heavy)",
      "  2   35 lb   600 lb    2/20  10 lb pipe-heavy   in weight",
      " 10    0 lb   400 lb     1/8  25 lb arbor-heavy  OUT OF WEIGHT",
    ]
    expect printed("fit 112.5")
      == ["set 2 can take 112.5 lb: add 10 bricks", "set 10 can take 112.5 lb: add 3 bricks"]
    expect_refused(
      "rerate 1 --rating 199.9 --capacity 30 --brick 25 --tolerance 15",
      "set 1: the pipe would be over a rating of 199.9 lb (it has 200 lb)",
    )
    expect printed("release 1") == [
      "entry 9: set 1: lockout released",
      "set 1: pipe 200 lb, 6 bricks, 50 lb pipe-heavy, OUT OF WEIGHT",
    ]
    expect printed("out") == [
      "set    pipe   rating  bricks  difference         state",
      "  1  200 lb  1000 lb    6/30  50 lb pipe-heavy   OUT OF WEIGHT",
      " 10    0 lb   400 lb     1/8  25 lb arbor-heavy  OUT OF WEIGHT",
    ]
    expect_refused("changes 1", "no opening night is on record")

    write_file(tally_file, "\{\"entries\":9,\"digest\":\"{"0".repeat(64)}\"}")
    expect run_command("book bricks 1 --add 2")
      == damaged("its entries up to entry 9 aren't the ones that were confirmed")
  })
}
