// What the tests of reading answers share.
import ./answer_model
import ./reader
import ./tokens { Misread }

pub fn answer(text: Str) -> Text { "{reader.read_answer(text, 'x')}" }

// The set that an answer is read as, or why it's refused.
pub fn reading(text: Str, variable: Char = 'x') -> Text {
  "{reader.read_answer(text, variable)}" catch trouble {
    if trouble is Misread(misread) { misread.message } else { "too deep" }
  }
}

pub fn expect_reading(drawn: answer_model.Answer) {
  read = reading(drawn.text)
  if not drawn.questions.has(read) {
    expect (drawn.text, [read]) == (drawn.text, drawn.readings())
  }
}

const fragments: List<Text> = [
  "x",
  "1",
  "2",
  "-",
  "/",
  "√",
  "|",
  "(",
  ")",
  "[",
  "]",
  "\{",
  "}",
  ",",
  "<",
  "=",
  "!=",
  "±",
  "inf",
  "U",
  "and",
  "R",
  "\\",
  "in",
  "^",
]

// Some tokens, in an order that seldom makes sense.
pub fn token_run(picks: [u8]) -> List<Text> {
  picks.map(pick => fragments[Int(pick) % fragments.size])
}
