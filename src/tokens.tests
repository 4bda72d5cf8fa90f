fn kinds(text: Str) -> List<Kind> { split(text).map(token => token.kind) }

test "keyboard and printed spellings are the same tokens" {
  expect kinds("sqrt 2*x-1 <= Infinity") == kinds("√2·x−1≤∞")
  expect kinds("All Real Numbers except") == [:everything, :except, :end]
  expect kinds("2x<") == [:number(Fraction.of(2)), :letter('x'), :relation(:less), :end]
}

test "what isn't a token is pointed out" {
  expect split("1 + sin(x)") fails Misread { message: "I don't know the word \"sin\"", at: 4 }
  expect split("inch") fails Misread { message: "I don't know the word \"inch\"", at: 0 }
  expect split("x<π") fails Misread { message: "I don't know this symbol", at: 2 }
  expect split("1.2.3") fails Misread { message: "this isn't a number", at: 0 }
}
