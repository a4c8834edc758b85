import ./samples { limits }

const at = Moment.epoch()
const hang_drop = Step.log(:change(1, :hang("drop", 100, 4)))

fn with_one_set() -> Season { outcome(Season.new(), [:log(:install(1, limits))], at) }

test "a pending change shows only once it's committed" {
  before = with_one_set()
  var season = copy before
  pending = begin(season, [hang_drop], at)
  is_unchanged = season == before
  pending.commit(edit season)
  expect is_unchanged
  expect (season.set(1).load, season.set(1).bricks, season.entries.size) == (100, 4, 2)
}

test "a canceled change leaves nothing behind" {
  season = with_one_set()
  begin(season, [hang_drop], at).cancel()
  expect season == with_one_set()
}

test "each step is judged on the rail as the steps before it leave it" {
  pull = Step.log(:change(1, :shift_bricks(-3)))
  expect outcome(with_one_set(), [hang_drop, pull], at).set(1).bricks == 1
  expect outcome(with_one_set(), [pull, hang_drop], at) fails RefusedStep {
    index: 0,
    refusal: :by_set(1, :too_few_bricks(0)),
  }

  expect outcome(with_one_set(), [hang_drop, pull, pull, hang_drop], at) fails RefusedStep {
    index: 2,
    refusal: :by_set(1, :too_few_bricks(1)),
  }
}

test "a name is free again once its piece is struck, unless an old one alike is still there" {
  var season = with_one_set()
  for piece in ["drop", "Drop"] {
    season.apply(Entry { at, event: :change(1, :hang(piece, 5, 0)) })
  }

  steps: List<Step> = [
    :log(:change(1, :hang("leko", 5, 0))),
    :log(:change(1, :strike("leko", 0))),
    :log(:change(1, :hang("Leko", 5, 0))),
    :log(:change(1, :strike("drop", 0))),
    hang_drop,
  ]
  expect outcome(season, steps, at) fails RefusedStep {
    index: 4,
    refusal: :by_set(1, :already_hung("Drop")),
  }
}
