// The ways that two sides can be compared.
import ./sign { Sign }

// The last three columns say whether it holds when the left side is below, equal to or above the
// right.
pub table Relation | symbol: Str | below: Bool | same: Bool | above: Bool {
  less             | "<"         | true        | false      | false
  at_most          | "≤"         | true        | true       | false
  greater          | ">"         | false       | false      | true
  at_least         | "≥"         | false       | true       | true
  equal            | "="         | false       | true       | false
  unequal          | "≠"         | true        | false      | true
}

pub spec fn Relation.holds_between(self, left: Int, right: Int) -> Bool {
  match self {
    :less => left < right
    :at_most => left <= right
    :greater => left > right
    :at_least => left >= right
    :equal => left == right
    :unequal => left != right
  }
}

// Whether the relation holds when the left side minus the right has this sign.
pub fn Relation.allows(self, difference: Sign) -> Bool {
  claim every left: Int, right: Int {
    if difference.describes(left - right) { result == @holds_between(left, right) }
  }

  match difference {
    :negative => @below
    :zero => @same
    :positive => @above
  }
}
