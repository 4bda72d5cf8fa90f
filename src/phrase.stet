// A stretch of an answer: the set that it stands for, and enough about how it was written to tell
// whether the words beside it are clear.
import ./number_set { NumberSet }
import ./real { Real }

pub type Form =
  | listing    // a set or `x = …`, which could be an item in a list
  | exclusion  // nothing but `x ≠ …`
  | other

table form_of_union(left: Form, right: Form) -> Form {
  :listing | :listing => :listing
  _        | _        => :other
}

table form_of_intersection(left: Form, right: Form) -> Form {
  :listing   | _          => :listing
  _          | :listing   => :listing
  :exclusion | :exclusion => :exclusion
  _          | _          => :other
}

// A number that the `x ≠ …` at this token leaves out, and whether an `and` has joined that on.
pub data LeftOut { number: Real, token: Size, is_joined_on: Bool = false }

pub data Phrase {
  set: NumberSet,
  form: Form,
  is_bare: Bool = false,  // It has only sets, with no `x ∈` or other condition beside them.
  left_out: List<LeftOut> = [],
}

pub fn Phrase.bare(take set: NumberSet) -> Phrase { Phrase { set, form: :listing, is_bare: true } }

pub fn Phrase.union(take self, other: Phrase) -> Phrase {
  Phrase {
    set: @set.union(other.set),
    form: form_of_union(@form, other.form),
    is_bare: @is_bare and other.is_bare,
    left_out: (@left_out + other.left_out).filter(left => left.is_joined_on),
  }
}

pub fn Phrase.intersection(take self, other: Phrase) -> Phrase {
  Phrase {
    set: @set.intersection(other.set),
    form: form_of_intersection(@form, other.form),
    is_bare: @is_bare and other.is_bare,
    left_out: @left_out + other.left_out,
  }
}

pub fn Phrase.without(take self, removed: NumberSet) -> Phrase {
  set = @set.without(removed)
  Phrase { ..self, set }
}

// Parentheses settle what an `x ≠ …` applies to, unless they hold nothing else.
pub fn Phrase.in_parentheses(take self) -> Phrase {
  var phrase = self
  if phrase.form is not :exclusion { phrase.left_out.clear() }
  for edit left in phrase.left_out { left.is_joined_on = false }
  phrase
}

pub fn Phrase.overlaps(self, other: Phrase) -> Bool { not @set.intersection(other.set).is_empty() }

// The token of an `x ≠ …` that's joined on by `and`, and leaves out a number of the other phrase.
pub fn Phrase.exclusion_from(self, other: Phrase) -> Size? {
  @left_out.first_where(left => left.is_joined_on and other.set.has(left.number))?.token
}
