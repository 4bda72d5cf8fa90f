import random
import ./answer_model
import ./comma_model
import ./helpers { pick }
import ./readings { answer, reading, token_run }
import ./tokens { Misread }

test "the variable can be a letter that also names a symbol" {
  expect reading("u < 1 U u > 2", 'u') == "(-∞, 1) ∪ (2, ∞)"
  expect reading("R < 1", 'R') == "(-∞, 1)"
}

test "x ∈ ℝ is passed over wherever a comma sets it off" {
  expect answer("x < -2 or x > 2, x ∈ ℝ") == "(-∞, -2) ∪ (2, ∞)"
  expect answer(each("x < 0, x ∈ ℝ or x > 1", "x < 0; x in R U (1, inf)")) == "(-∞, 0) ∪ (1, ∞)"
  expect answer(each("x ∈ ℝ, 2", "2, x ∈ ℝ")) == `{2}`
  expect answer(each("x = 1, x ∈ ℝ, 3", `{1, 3; x in R}`)) == `{1} ∪ {3}`
  expect answer(
    each(
      "[1, 2, x ∈ ℝ]",
      "[x ∈ ℝ, 1, 2]",
      `{x, x ∈ ℝ | 1 <= x <= 2}`,
      `{x ∈ [0, 2], x ∈ ℝ : x >= 1}`,
      `{x | x >= 1, x ∈ ℝ} ∩ {x | x ∈ ℝ, x <= 2}`,
    )
  ) == "[1, 2]"
}

test "x ∈ ℝ is a set when it's alone or joined on" {
  expect answer(each("x ∈ ℝ", "x > 1 U x ∈ ℝ", "x ∈ ℝ or x > 1")) == "(-∞, ∞)"
  expect answer(each("x ∈ ℝ \\ \{1}", "x > 1 or x ∈ ℝ, x != 1")) == "(-∞, 1) ∪ (1, ∞)"
}

test "after a comma, x ∈ ℝ begins a smaller set if a removal or a ∩ comes next" {
  expect answer("x < 0, x ∈ ℝ ∩ (1, 2)") == "(-∞, 0) ∪ (1, 2)"
  expect reading("x > 0, x ∈ ℝ " + each(`\ {1}`, `- {1}`, "except 1")).contains("comma")
}

test "x ∈ ℝ hides no mistake" {
  expect answer("x ∈ ℝ, x > 0, x < 5") fails Misread { at: 16, .. }
  expect answer("x > 1, y ∈ ℝ") fails Misread { at: 7, .. }
  expect answer(each("x ∈ ℝ,", ", x ∈ ℝ", `{x ∈ ℝ,}`)) fails Misread { .. }
}

test "x ∈ ℝ before or after any run of tokens changes nothing" (picks: List<u8>) {
  text = token_run(picks).join(" ")
  expect reading("{text}, x ∈ ℝ") == reading(text)
  expect reading("x ∈ ℝ, {text}") == reading(text)
}

// The text with `, x ∈ ℝ` before each of its joining words, and at its end.
fn declared_throughout(edit rng: random.Rng, text: Str) -> Text {
  var declared = ""
  for word in text.split(' ') {
    if word is "or" | "∨" | "U" | "u" | "∪" | "union" | "and" | "AND" | "∧" {
      declared.add(pick(edit rng, [", ", ";"]))
      declared.add(comma_model.Part.is_real(u8(rng.below(256))).written_in('x'))
    }

    declared.add(" {word}")
  }

  declared + ", x ∈ ℝ"
}

test "x ∈ ℝ after each part of an answer changes nothing" (seed: u64, picks: List<u8>) {
  var rng = random.new(seed)
  run = token_run(picks).join(" ")
  for text in [answer_model.draw_answer(edit rng, 2).text, run] {
    declared = declared_throughout(edit rng, text)
    expect (declared, reading(declared)) == (declared, reading(text))
  }
}
