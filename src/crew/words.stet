// The phrases that reports and messages are made of.
import zone
import rigging/balance
import rigging/lineset { Change, Lineset, Lockout }
import rigging/measures { Limits, Pounds, Weight }
import rigging/season { Event }

internal fn pounds(weight: Pounds) -> Text { "{weight.text().without_trailing_zeros()} lb" }

// The sum may be too large for Pounds.
internal fn total(a: Weight, b: Weight) -> Text {
  tenths = i128(a.units) + b.units
  "{"{tenths / 10}.{tenths % 10}".without_trailing_zeros()} lb"
}

internal fn bricks(count: Int) -> Text { count.with_noun("brick", "bricks") }

internal fn time(at: Moment) -> Text { zone.format("%Y-%m-%d %H:%M:%S UTC", at) }

internal fn limits(set: Limits) -> Text {
  "rated for {pounds(set.rating)}, holds {bricks(set.capacity)} of {pounds(set.brick)}, "
    + "tolerance {pounds(set.tolerance)}"
}

internal fn lockout(standing: Lockout) -> Text {
  "{standing.show}, up to {pounds(standing.up_to)} {standing.heavy.name}-heavy"
}

internal fn difference(set: Lineset) -> Text {
  gap = balance.difference(set)
  if gap == 0 { return "even" }
  "{pounds(gap.abs())} {if gap > 0 { "pipe" } else { "arbor" }}-heavy"
}

internal fn verdict(set: Lineset) -> Text {
  match balance.balance(set) {
    :in_weight => "in weight"
    :locked_out => "locked out"
    :out_of_weight => "OUT OF WEIGHT"
  }
}

internal fn state(set: Lineset) -> Text {
  "pipe {pounds(set.load)}, {bricks(set.bricks)}, {difference(set)}, {verdict(set)}"
}

internal fn advice(added: Int) -> Text {
  if added == 0 { return "leave the bricks as they are" }
  if added < 0 { "pull {bricks(-added)}" } else { "add {bricks(added)}" }
}

internal fn event(logged: Event) -> Text {
  match logged {
    :install(set, hardware) => "set {set}: installed, {limits(hardware)}"
    :change(set, made) => "set {set}: {change(made)}"
    :opening(show) => "{show} opened"
  }
}

fn change(made: Change) -> Text {
  match made {
    :hang(piece, weight, added) => "hung {piece} ({pounds(weight)}){paired(added)}"
    :strike(piece, added) => "struck {piece}{paired(added)}"
    :shift_bricks(added) => shifted_bricks(added)
    :rerate(hardware) => "now {limits(hardware)}"
    :lock_out(standing) => "locked out for {lockout(standing)}"
    :release => "lockout released"
    :weigh(piece, weight, added) => "weighed {piece} ({pounds(weight)}){paired(added)}"
  }
}

fn paired(added: Int) -> Text {
  if added == 0 { "" } else { ", {shifted_bricks(added)}" }
}

fn shifted_bricks(added: Int) -> Text {
  if added < 0 { "pulled {bricks(-added)}" } else { "added {bricks(added)}" }
}
