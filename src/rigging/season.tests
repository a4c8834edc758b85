import ./samples { limits }

fn logged(event: Event) -> Entry { Entry { at: Moment.epoch(), event } }

fn with_one_set() -> Season {
  var season = Season.new()
  season.apply(logged(:install(1, limits)))
  season
}

test "a refused entry leaves nothing behind" {
  var season = with_one_set()
  expect season.apply(logged(:install(1, limits))) fails :already_installed(1)
  expect season.apply(logged(:change(2, :shift_bricks(1)))) fails :no_such_set(2)
  expect season.apply(logged(:change(1, :hang("drop", 100, 11)))) fails :by_set(
    1,
    :over_capacity(0, 10),
  )
  expect season == with_one_set()
}
