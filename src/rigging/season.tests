const limits = Limits { rating: 500, capacity: 10, brick: 25, tolerance: 15 }

fn logged(event: Event) -> Entry { Entry { at: Moment.epoch(), event } }

fn with_one_set() -> Season {
  var season = Season.new()
  season.apply(logged(:install(1, limits)))
  season
}

test "a pending change shows only once it's committed" {
  before = with_one_set()
  var season = copy before
  pending = season.begin(logged(:change(1, :hang("drop", 100, 4))))
  is_unchanged = season == before
  season.commit(take pending)
  expect is_unchanged
  expect (season.set(1).load, season.set(1).bricks, season.entries.size) == (100, 4, 2)
}

test "a canceled change leaves nothing behind" {
  season = with_one_set()
  season.begin(logged(:change(1, :hang("drop", 100, 4)))).cancel()
  expect season == with_one_set()
}

test "a refused entry leaves nothing behind" {
  var season = with_one_set()
  expect season.apply(logged(:install(1, limits))) fails :already_installed(1)
  expect season.apply(logged(:change(2, :reweight(1)))) fails :no_such_set(2)
  expect season.apply(logged(:change(1, :hang("drop", 100, 11)))) fails :by_set(
    1,
    :over_capacity(0, 10),
  )
  expect season == with_one_set()
}
