// Writes exact numbers as a textbook would, as in (1 - √5)/2.
part of real

import ./fraction

// coefficient * √radicand, times any roots that have roots inside them.
data Term { coefficient: Fraction, radicand: Fraction, nested_roots: Text }

fn Real.terms(self) -> List<Term> {
  match self {
    :rational(number) if number.sign() is :zero => []
    :rational(number) => [Term { coefficient: number, radicand: Fraction.of(1), nested_roots: "" }]
    :surd(base, scale, Root { radicand }) => base.terms()
      + scale.terms().map(term => match radicand {
        :rational(number) => Term { ..term, radicand: term.radicand.mul(number) }
        :surd(_, _, _) => Term { ..term, nested_roots: "{term.nested_roots}√({radicand})" }
      })
  }
}

// Writes the term without its sign. Its coefficient has to be whole.
fn Term.size_text(self) -> Text {
  roots = if @radicand == Fraction.of(1) { @nested_roots } else { "√{@radicand}{@nested_roots}" }
  size = "{@coefficient.top.abs()}"
  if size == "1" and not roots.is_empty() { roots } else { size + roots }
}

pub Real is Shown {
  fn text(self) -> Text {
    if self is :rational(number) { return "{number}" }

    bottom = fraction.common_bottom(@terms().map(term => term.coefficient))
    terms = @mul(Real.whole(bottom)).terms()
    top = sum_text(terms.map(term => (term.coefficient.sign(), term.size_text())))
    if bottom == Integer.from_int(1) { return top }
    if terms.size == 1 { "{top}/{bottom}" } else { "({top})/{bottom}" }
  }
}

// Joins terms, each given by its sign and its size, as in -a + b - c.
pub fn sum_text(terms: [(Sign, Text)]) -> Text {
  var text = ""
  for at, (sign, size) in terms {
    if at > 0 { text.add(" {sign.symbol} ") } else if sign is :negative { text.add("-") }
    text.add(size)
  }

  text
}

pub fn Real.first_term_sign(self) -> Sign {
  if @terms().first() is some(term) { term.coefficient.sign() } else { :zero }
}

// The text, in parentheses if it needs them after a minus sign.
pub fn Real.text_as_term(self) -> Text {
  terms = @terms()
  is_bare_sum = terms.size > 1 and terms.all(term => term.coefficient.is_whole())
  if is_bare_sum { "({self})" } else { "{self}" }
}

// Writes the number as the coefficient of `factors`, as in 2x, -x or (1/2)x.
pub fn Real.text_before(self, factors: Str) -> Text {
  is_one_whole_term = @terms() is [term] and term.coefficient.is_whole()
  if not is_one_whole_term { return "({self}){factors}" }
  if factors.is_empty() { return "{self}" }

  match "{self}" {
    "1" => "{factors}"
    "-1" => "-{factors}"
    _ if self is :rational(_) => "{self}{factors}"
    else => "{self}·{factors}"  // √2x could be taken for the root of 2x.
  }
}
