// The numbers and names that the logbook is written in. Each is checked once, where it comes in.
pub module

import cli
import unicode

pub type Pounds = Decimal(1)
pub type Weight = Pounds where 0 <= it, "can't be negative"
pub type PositiveWeight = Pounds where 0 < it, "has to be more than 0"
pub type BrickCount = Int where 0 <= it, "can't be negative"
pub type SetNumber = Int where 1 <= it, "has to be 1 or more"

// The name of a piece or a show. It's kept to one line so that it can't forge a line of a report.
pub type Name = Text where is_name(it), "has to be one line of text, with no space at either end"

fn is_name(text: Str) -> Bool {
  not text.is_empty() and text == text.trim() and not text.chars.any(c => c.is_unsafe_to_print())
}

// Whether two names differ only in capitals, in how an accented letter was typed, or in the spaces
// that an old name may have at its ends.
pub spec fn are_alike(a: Name, b: Name) -> Bool { unicode.name_key(a) == unicode.name_key(b) }

// What a lineset's hardware allows.
pub data Limits {
  rating: Weight,         // the most that the batten may carry
  capacity: BrickCount,   // the most bricks that the arbor holds
  brick: PositiveWeight,  // the weight of one brick
  tolerance: Weight,      // how far the pipe and the arbor may differ
} where brick.units.checked_mul(capacity) is not none, "a full arbor would be too heavy to count"

// `install` and `rerate` take the limits as options, with the comments above as their help. The
// other options are in crew/arguments.stet, but a type's format has to be in its own module.
pub Limits is cli.Cli {
  rating as "--rating LB",
  capacity as "--capacity BRICKS",
  brick as "--brick LB",
  tolerance as "--tolerance LB"
}

expect Name.of("Act 2 drop") is not none
expect Name.of("") is none
expect Name.of(" drop") is none
expect Name.of("drop\nset 2 is fine") is none
