// Values that many tests start from.
pub module

import ./measures { Limits, Name }
import ./season { Event }

pub const limits: Limits = Limits { rating: 500, capacity: 10, brick: 25, tolerance: 15 }

// There are few, so that one step often meets what another did.
pub type FewSets = Int where 1 <= it <= 2

// Spellings are alike just if they have the same word.
pub table Spelling | text: Name         | word: Int {
  plain            | "cafe noir"        | 1
  capitals         | "CAFE Noir"        | 1
  two_spaces       | "cafe  noir"       | 2
  accent           | "caf\u{e9} noir"   | 3
  split_accent     | "CAFE\u{301} noir" | 3
  sharp_s          | "stra\u{df}e"      | 4
  double_s         | "STRASSE"          | 4
}

pub type Naming = hang(FewSets) | strike(FewSets) | opening
pub type Namings = List<(Naming, Spelling)> where it.size <= 40

pub fn Naming.event(self, name: Spelling) -> Event {
  match self {
    :hang(set) => :change(set, :hang(name.text, 10, 0))
    :strike(set) => :change(set, :strike(name.text, 0))
    :opening => :opening(name.text)
  }
}
