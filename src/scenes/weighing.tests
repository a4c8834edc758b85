// Correcting the weight of a piece that's on its pipe.
import server/scenarios { write_file }
import ../main { with_machine }
import ./helpers {
  big_hardware, expect_failed_plan, expect_refused, log, printed, start_time, with_plan, with_rail,
}

// Runs a scene on a rail whose one set has a wall, logged at the shop's guess.
fn with_castle_wall(scene: fn()) {
  plan: List<Text> = ["install 1 {big_hardware}", `hang 1 "castle wall" 400 --add 16`]
  report: List<Text> = [
    "entry 1: set 1: installed, rated for 1000 lb, holds 30 bricks of 25 lb, tolerance 15 lb",
    "entry 2: set 1: hung castle wall (400 lb), added 16 bricks",
    "set 1: pipe 400 lb, 16 bricks, even, in weight",
  ]
  with_plan(plan, report, scene)
}

test "a weighing is one entry, and a later move or strike goes by its weight" with scenarios {
  with_castle_wall(() => {
    expect printed("weigh 1 'castle wall' 462 --add 2") == [
      "entry 3: set 1: weighed castle wall (462 lb), added 2 bricks",
      "set 1: pipe 462 lb, 18 bricks, 12 lb pipe-heavy, in weight",
    ]
    expect_refused("weigh 1 'Castle Wall' 450", "set 1: Castle Wall isn't on the pipe")
    expect printed("weigh 1 'castle wall' 412.5") == [
      "entry 4: set 1: weighed castle wall (412.5 lb)",
      "set 1: pipe 412.5 lb, 18 bricks, 37.5 lb arbor-heavy, OUT OF WEIGHT",
    ]
    expect printed("weigh 1 'castle wall' 412.5 --pull 1") == [
      "entry 5: set 1: weighed castle wall (412.5 lb), pulled 1 brick",
      "set 1: pipe 412.5 lb, 17 bricks, 12.5 lb arbor-heavy, in weight",
    ]
    expect printed("status 1") == [
      "set 1: pipe 412.5 lb, 17 bricks, 12.5 lb arbor-heavy, in weight",
      "rated for 1000 lb, holds 30 bricks of 25 lb, tolerance 15 lb",
      "  castle wall (412.5 lb)",
    ]

    write_file(
      "lear.txt",
      [
        "install 2 {big_hardware}",
        "hang 1 border 50 --add 2",
        "# the scale says less",
        `weigh 1 "castle wall" 380`,
        "move 1 \"castle wall\" 2 --pull 17 --add 16\n",
      ].join("\n"),
    )
    expect printed("plan lear.txt --try") == [
      "line 1: set 2: installed, rated for 1000 lb, holds 30 bricks of 25 lb, tolerance 15 lb",
      "line 2: set 1: hung border (50 lb), added 2 bricks",
      "line 4: set 1: weighed castle wall (380 lb)",
      "line 5: set 1: struck castle wall, pulled 17 bricks",
      "line 5: set 2: hung castle wall (380 lb), added 16 bricks",
      "set 1: pipe 50 lb, 2 bricks, even, in weight",
      "set 2: pipe 380 lb, 16 bricks, 20 lb arbor-heavy, OUT OF WEIGHT",
      "  to put it in weight, pull 1 brick",
      "tried only: nothing was recorded",
    ]
    expect printed("strike 1 'castle wall' --pull 17") == [
      "entry 6: set 1: struck castle wall, pulled 17 bricks",
      "set 1: pipe 0 lb, 0 bricks, even, in weight",
    ]
  })
}

const overload_advice = "This isn't recorded, so don't go by out or fit for this set. "
  + "Take load off, log that, and weigh again"

test "a weighing is refused whole if it would break a limit, even the rating" with scenarios {
  with_rail(() => {
    log(["hang 1 wall 300"])
    before = printed("audit")
    over_rating = "set 1: with wall at 400.1 lb the pipe carries 500.1 lb, "
      + "0.1 lb over its rating of 500 lb. {overload_advice}"
    expect_refused("weigh 1 wall 400.1 --add 1", over_rating)
    expect_refused(
      "weigh 1 wall 400 --add 7",
      "set 1: the arbor would be over a capacity of 10 bricks (it has 4)",
    )
    expect_refused("weigh 1 wall 200 --pull 5", "set 1: the arbor has only 4 bricks")
    expect_refused("weigh 2 wall 200", "set 2: wall isn't on the pipe")
    expect_refused("weigh 3 wall 200", "there's no set 3")
    expect_failed_plan("weigh 1 drop 100\nweigh 1 wall 400.1", 1, "line 2: refused: {over_rating}")
    expect printed("audit") == before
    expect printed("weigh 1 wall 400")[1].starts_with("set 1: pipe 500 lb, 4 bricks")
  })
}

test "a weighing that's over the rating says what the pipe really carries" with scenarios {
  with_machine(() => {
    log([
      "install 1 --rating 500 --capacity 30 --brick 25 --tolerance 15",
      "hang 1 'castle wall' 400 --add 16",
      "hang 1 border 50 --add 2",
    ])
    expect_refused(
      "weigh 1 'castle wall' 490",
      "set 1: with castle wall at 490 lb the pipe carries 540 lb, 40 lb over its rating of 500 lb. "
        + overload_advice,
    )
    expect_failed_plan(
      "hang 1 leko 17.5\nweigh 1 \"castle wall\" 432.6 --add 2\n",
      1,
      "line 2: refused: set 1: with castle wall at 432.6 lb the pipe carries 500.1 lb, "
        + "0.1 lb over its rating of 500 lb. {overload_advice}",
    )
  })
}

type Tenths = Int where 1 <= it

fn figure(tenths: i128) -> Text {
  if tenths % 10 == 0 { "{tenths / 10}" } else { "{tenths / 10}.{tenths % 10}" }
}

test "any weighing gives the pipe's real load, whether it's recorded or not" (
  pair: [Tenths; 2],
  weighed: Tenths,
  is_heaviest: Bool,
) with scenarios {
  (border, rating) = (i128(min(pair[0], pair[1])), i128(max(pair[0], pair[1])))
  weight = i128(if is_heaviest { Int.max_value() } else { weighed })
  if border == rating { return }  // There's no room for the wall.

  load = border + weight
  with_machine(() => {
    log([
      "install 1 --rating {figure(rating)} --capacity 1 --brick 1 --tolerance 1",
      "hang 1 border {figure(border)}",
      "hang 1 wall 0.1",
    ])
    command = "weigh 1 wall {figure(weight)}"
    if load <= rating {
      expect printed(command)[1].starts_with("set 1: pipe {figure(load)} lb, ")
    } else {
      expect_refused(
        "{command} --add 2",
        "set 1: with wall at {figure(weight)} lb the pipe carries {figure(load)} lb, "
          + "{figure(load - rating)} lb over its rating of {figure(rating)} lb. {overload_advice}",
      )
    }
  })
}

test "a weighing leaves the earlier entries as they were, and a lockout in place" with scenarios {
  with_rail(() => {
    log(["lockout 1 Hamlet --heavy pipe --up-to 50", "opening Hamlet"])
    earlier = copy printed("audit")[..9]
    log(["weigh 1 drop 175 --add 1", "weigh 1 drop 175.1"])
    first = "entry 6, {start_time}: set 1: weighed drop (175 lb), added 1 brick"
    second = "entry 7, {start_time}: set 1: weighed drop (175.1 lb)"
    now = "pipe 175.1 lb, 5 bricks, 50.1 lb pipe-heavy, OUT OF WEIGHT"
    expect printed("changes 1")[1..]
      == ["then: pipe 100 lb, 4 bricks, even, in weight", first, second, "now: {now}"]
    expect printed("audit")[..13]
      == earlier
        + [first, "  pipe 175 lb, 5 bricks, 50 lb pipe-heavy, locked out", second, "  {now}"]
  })
}
