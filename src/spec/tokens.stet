// The terms in which claims compare the lexer's tokens with the line that they came from.
import ../lexer { Symbol, Token }
import ../problem { Span }
import ../value { Value }
import ./spacing { Meaning, Word }
import ./spelling { Literal, digit_count }

// Whether there's a space, a tab or an end of the line on both sides of the span.
pub spec fn stands_apart(line: [u8], span: Span) -> Bool {
  (line.get(span.start - 1) is none | some(' ' | '\t'))
    and (line.get(span.end) is none | some(' ' | '\t'))
}

pub spec fn is_no_numerator(symbol: Symbol) -> Bool {
  symbol is :name(_) | :close | :literal(Value { kind: :length, .. })
}

// Whether the tokens end with a dividing slash that touches something, and then any minus signs.
pub spec fn ends_with_tight_slash(line: [u8], tokens: [Token]) -> Bool {
  last = tokens.last() else return false
  if last.symbol is :minus_sign {
    return ends_with_tight_slash(line, tokens[..tokens.size - 1])
  }

  last.symbol is :operator(:divide) and not stands_apart(line, last.span)
}

// Whether a reader could stop after a number's or a length's first digits, and take the rest of it
// for a division or a subtraction.
pub spec fn could_stop_short(line: [u8], token: Token) -> Bool {
  if token.span.start > line.size { return false }
  stop = token.span.start + digit_count(line[token.span.start..])
  token.symbol is :literal(Value { kind: :number | :length, .. })
    and stop < token.span.end
    and line.get(stop) is some('/' | '-')
}

pub spec fn is_worth(value: Value, spelled: Literal) -> Bool {
  value.kind == spelled.kind
    and value.amount is :rational(ratio)
    and ratio.value().equals(spelled.value)
}

pub spec fn means(symbol: Symbol, meaning: Meaning) -> Bool {
  match symbol {
    :literal(value) => meaning is :literal(spelled) and is_worth(value, spelled)
    :name(name) => meaning is :name(spelled) and spelled == name.bytes
    :operator(operator) => meaning == :operator(operator)
    :minus_sign => meaning is :minus_sign
    :open(function) => meaning == :open(function)
    :comma => meaning is :comma
    :close => meaning is :close
  }
}

pub spec fn are_words(tokens: [Token], words: [Word]) -> Bool {
  tokens.size == words.size and every i, token in tokens {
    token.span.start == words[i].start
      and token.span.end == words[i].end
      and means(token.symbol, words[i].meaning)
  }
}
