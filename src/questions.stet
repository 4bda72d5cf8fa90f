// The questions that are asked about an answer which could mean two things. The reader makes each
// check as it goes, and one that fails points at the token that's in doubt.
import ./phrase { Phrase }
import ./tokens { Misread, Token }

// `x > 0, x < 5` may mean both conditions. But `(0, 2), (1, 3)` can only be a list of sets.
pub fn check_comma(before: Phrase, comma: Token, after: Phrase) {
  could_be_and = before.conditions is :outright or after.conditions is not :absent
  if could_be_and and before.overlaps(after) {
    fail Misread { message: `does this comma mean "and" or "or"? Write the word`, at: comma.start }
  }
}

// `x = 1 and x = 2` may be a list, but `x < 1 and x > 2` is a mistake to be shown.
pub fn check_and(word: Token, both: Phrase) {
  if both.form is :listing and both.set.is_empty() {
    message = `these have no number in common. Write "or" to list them all`
    fail Misread { message, at: word.start }
  }
}

// In `x < 2 or x > 3 and x ≠ 0`, the 0 may be meant to be left out of both sides.
pub fn check_exclusions(before: Phrase, after: Phrase) {
  if (before.exclusion_from(after) else after.exclusion_from(before)) is some(at) {
    fail Misread { message: "does this apply to the whole answer? Add parentheses", at }
  }
}

const unclear_removal: Str =
  `is what follows left out too? Use brackets, as in R \ {1, 2} or (R \ [0, 5]) U {2}`

// In `R except x > 0 and x < 5`, the `and` may be part of what's left out.
pub fn check_and_after_removal(before: Phrase, next: Token) {
  if before.ends_in_removal and next.kind is :logical_and | :intersection {
    fail Misread { message: unclear_removal, at: next.start }
  }
}

// `R \ {1} U {2}` may leave out 2. But in `(0, 5) \ {1} U {7}` there's no 7 to leave out.
pub fn check_or_after_removal(before: Phrase, joiner: Token, after: Phrase) {
  if before.ends_in_removal and before.overlaps(after) {
    fail Misread { message: unclear_removal, at: joiner.start }
  }
}

// In `(-∞, -5) -3 < x < 0`, a U may have been forgotten. This is for the sign of a removal whose
// condition begins with a number.
pub fn check_sign_before_bound(sign: Token) {
  if sign.kind is :minus {
    message = `is this minus part of the number, or a removal? Write U before it, or \ in its place`
    fail Misread { message, at: sign.start }
  }
}

// The last two go by tokens, since a number that's been worked out no longer shows its signs.

// In `R - 1 - 2`, the second minus may subtract, or leave out 2. One in parentheses subtracts.
pub fn check_removed_numbers(sign: Token, numbers: [Token]) {
  if sign.kind is not :minus { return }

  var depth = 0, follows_number = false
  for token in numbers {
    match token.kind {
      :open_round => depth += 1
      :close_round => depth -= 1
      :minus if depth == 0 and follows_number => {
        message =
          `does this minus subtract, or leave out another number? Use braces, as in R - {1, 2}`
        fail Misread { message, at: token.start }
      }
      else => {}
    }

    follows_number = token.kind is :number(_) | :superscript(_) | :close_round | :bar
  }
}

// `±√2 ± √3` may be two numbers or four.
pub fn check_plus_minus(number: [Token]) {
  if number.count(token => token.kind is :plus_minus) > 1 {
    message =
      "does each ± in this number take the same sign? List the numbers, with one ± at most in each"
    fail Misread { message, at: number[0].start }
  }
}
