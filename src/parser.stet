// Puts a line's tokens in the order in which they're worked out. This is the shunting-yard
// algorithm, which needs no recursion, so parentheses can nest to any depth.
import ./lexer { Token }
import ./problem { Problem, Span }
import ./value { Operator, Value }

// What to do to a stack of values.
pub type Action = push(Value) | negate | apply(Operator)

pub data Step { action: Action, span: Span }

// A parenthesis that's still open. The steps that were waiting outside it are left alone until it
// closes.
data Group { open: Span, waiting_outside: Size }

type Parser {
  steps: List<Step> = [],
  waiting: List<Step> = [],  // Operators whose right side isn't complete yet.
  groups: List<Group> = [],
  needs_value: Bool = true,
}

// Returns steps that leave exactly one value on the stack.
pub fn parse(tokens: [Token]) -> List<Step> {
  require not tokens.is_empty()

  var parser = Parser {}
  for token in tokens {
    if parser.needs_value { parser.before_value(token) } else { parser.after_value(token) }
  }

  if parser.needs_value {
    end = tokens[tokens.size - 1].span.end
    fail Problem { span: Span { start: end, end }, message: "expected a value, but the line ends" }
  }

  if parser.groups.last() is some(group) {
    fail Problem { span: group.open, message: "this parenthesis is never closed" }
  }

  parser.release(0)
  parser.steps
}

fn Parser.before_value(edit self, token: Token) {
  span = token.span
  match token.symbol {
    :literal(value) => {
      @steps.push(Step { action: :push(value), span })
      @needs_value = false
    }
    :minus_sign => @waiting.push(Step { action: :negate, span })
    :open => @groups.push(Group { open: span, waiting_outside: @waiting.size })
    :operator(:subtract) => fail Problem {
      span,
      message: "there's nothing to subtract from: a minus sign touches its value, as in -3",
    }
    :operator(_) | :close => fail Problem { span, message: "expected a value here" }
  }
}

fn Parser.after_value(edit self, token: Token) {
  span = token.span
  match token.symbol {
    :operator(operator) => {
      action = Action.apply(operator)
      @release(precedence(action))
      @waiting.push(Step { action, span })
      @needs_value = true
    }
    :close => {
      @release(0)
      _ = @groups.pop() else fail Problem { span, message: "this parenthesis was never opened" }
    }
    :literal(_) | :minus_sign | :open => fail Problem {
      span,
      message: "expected +, -, * or / before this",
    }
  }
}

// Moves on the innermost group's waiting operators that have at least this precedence.
fn Parser.release(edit self, lowest: Int) {
  outside = @groups.last()?.waiting_outside else 0
  while @waiting.size > outside and precedence(@waiting[@waiting.size - 1].action) >= lowest {
    @steps.push(@waiting.remove(@waiting.size - 1))
  }
}

table precedence(action: Action) -> Int {
  :apply(:add) or :apply(:subtract)    => 1
  :apply(:multiply) or :apply(:divide) => 2
  :negate or :push(_)                  => 3
}
