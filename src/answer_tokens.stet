// Splits an answer into tokens. There U and R are symbols, and `, x ∈ ℝ` is passed over.
import ./tokens { Kind, Token }

pub fn split(text: Str, variable: Char) -> List<Token> {
  symbols =
    tokens.split(text).map(token => Token { ..token, kind: in_answer(token.kind, variable) })
  without_declarations(symbols, variable)
}

fn in_answer(kind: Kind, variable: Char) -> Kind {
  match kind {
    :letter(letter) if letter == variable => kind
    :letter('U' | 'u') => :union
    :letter('R') => :everything
    else => kind
  }
}

// Set off by a comma, `x ∈ ℝ` only declares what kind of number x is. It's dropped with its comma
// before anything is read, so that the rest means just what it would have meant alone.
fn without_declarations(symbols: [Token], variable: Char) -> List<Token> {
  declaration: List<Kind> = [:letter(variable), :member, :everything]
  kinds = symbols.map(token => token.kind)
  var kept = List<Token>(), at: Size = 0
  while at < symbols.size {
    if kinds[at..].first_items(3) == declaration {
      before = kept.last()?.kind
      after = kinds[at + 3]
      if before is some(:comma) and ends_a_part(after) {
        _ = kept.pop()
        at += 3
        continue
      }

      // A stray comma mustn't turn {x ∈ ℝ,} into the empty set.
      if starts_a_list(before) and after is :comma and kinds[at + 4] is not :close_curly {
        at += 4
        continue
      }
    }

    kept.push(symbols[at])
    at += 1
  }

  kept
}

// None stands for the start of the answer.
fn starts_a_list(kind: Kind?) -> Bool {
  kind is none | some(:open_round | :open_square | :open_curly | :bar | :colon)
}

// A removal or a ∩ doesn't, since it makes ℝ the start of a smaller set.
fn ends_a_part(kind: Kind) -> Bool {
  kind is :comma | :close_round | :close_square | :close_curly | :bar | :colon | :end
    or kind is :logical_or | :union | :logical_and
}
