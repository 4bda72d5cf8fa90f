// Splits what the learner typed into tokens. Most have several spellings.
import scan
import ./fraction { Fraction }
import ./relation { Relation }

pub type Kind =
  | number(Fraction)
  | letter(Char)
  | relation(Relation)
  | superscript(Size)
  | plus
  | minus
  | plus_minus
  | times
  | divide
  | caret
  | root
  | abs
  | bar
  | open_round
  | close_round
  | open_square
  | close_square
  | open_curly
  | close_curly
  | comma
  | colon
  | member
  | union
  | intersection
  | logical_or
  | logical_and
  | without
  | except
  | infinity
  | nothing
  | everything
  | end

// `start` and `end` are byte offsets.
pub data Token { kind: Kind, start: Size, end: Size }

// Text that can't be read, with the byte offset of the trouble.
pub data Misread { message: Text, at: Size }

// The longest spelling that fits wins, in upper or lower case.
const spellings: List<(Kind, List<Text>)> = [
  (:relation(:less), ["<"]),
  (:relation(:at_most), ["<=", "=<", "≤", "⩽"]),
  (:relation(:greater), [">"]),
  (:relation(:at_least), [">=", "≥", "⩾"]),
  (:relation(:equal), ["="]),
  (:relation(:unequal), ["!=", "<>", "≠"]),
  (:superscript(2), ["²"]),
  (:superscript(3), ["³"]),
  (:superscript(4), ["⁴"]),
  (:plus, ["+"]),
  (:minus, ["-", "−", "–"]),
  (:plus_minus, ["+-", "+/-", "±"]),
  (:times, ["*", "·", "×"]),
  (:divide, ["/", "÷"]),
  (:caret, ["^", "**"]),
  (:root, ["sqrt", "√"]),
  (:abs, ["abs"]),
  (:bar, ["|"]),
  (:open_round, ["("]),
  (:close_round, [")"]),
  (:open_square, ["["]),
  (:close_square, ["]"]),
  (:open_curly, ["\{"]),
  (:close_curly, ["}"]),
  (:comma, [",", ";"]),
  (:colon, [":"]),
  (:member, ["in", "∈"]),
  (:union, ["union", "∪"]),
  (:intersection, ["∩"]),
  (:logical_or, ["or", "∨"]),
  (:logical_and, ["and", "∧"]),
  (:without, ["\\", "\u{2216}"]),
  (:except, ["except"]),
  (:infinity, ["inf", "infinity", "oo", "∞"]),
  (:nothing, ["none", "empty", "empty set", "no solution", "no solutions", "∅", "Ø"]),
  (:everything, ["all", "reals", "all reals", "all numbers", "all real numbers", "ℝ"]),
]

const digits = ascii_set("0123456789.")
const letters = ascii_set_where(c => c is 'a'..='z' | 'A'..='Z')

// The last token is always `end`.
pub fn split(text: Str) -> List<Token> {
  var input = scan.new(text), tokens = List<Token>()
  while input.skip_to_token() is not none {
    start = input.offset()
    kind = read_kind(edit input)
    tokens.push(Token { kind, start, end: input.offset() })
  }

  tokens + [Token { kind: :end, start: text.size, end: text.size }]
}

fn read_kind(edit input: scan.Scanner) -> Kind {
  at = input.offset()
  if longest_spelling(input.rest) is some((kind, size)) {
    _ = input.eat(input.rest.first_bytes(size))
    return kind
  }

  number = input.eat_while(digits)
  if not number.is_empty() {
    return :number(Fraction.parse(number) else fail Misread { message: "this isn't a number", at })
  }

  word = input.eat_while(letters)
  if word.size == 1 { return :letter(Char(word[0])) }

  what = if word.is_empty() { "this symbol" } else { "the word \"{word}\"" }
  fail Misread { message: "I don't know {what}", at }
}

// The token that `text` starts with, and its size in bytes.
fn longest_spelling(text: Str) -> (Kind, Size)? {
  var best: (Kind, Size)? = none
  for (kind, choices) in spellings {
    for spelling in choices {
      if is_spelled_at_start(text, spelling) and spelling.size > (best?.1 else 0) {
        best = (kind, spelling.size)
      }
    }
  }

  best
}

fn is_spelled_at_start(text: Str, spelling: Str) -> Bool {
  splits_a_word = letters.has(spelling[0]) and text.get(spelling.size) is some(c) and letters.has(c)
  text.first_bytes(spelling.size).equals_no_case_ascii(spelling) and not splits_a_word
}
