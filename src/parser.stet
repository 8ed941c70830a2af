// Puts a line's tokens in the order in which they're worked out. This is the shunting-yard
// algorithm, which needs no recursion, so parentheses can nest to any depth.
import ./lexer { Token }
import ./names { Names }
import ./problem { Problem, Span }
import ./roof { Function }
import ./value { Operator, Value }

pub const ends_early = "expected a value, but the line ends"

// What to do to a stack of values.
pub type Action = push(Value) | negate | apply(Operator) | call(Call)

// The spans are those of the arguments, for an error to point to.
pub data Call { function: Function, pitch: Span, run: Span }

pub data Step { action: Action, span: Span }

// A parenthesis that's still open. The steps that were waiting outside it are left alone until it
// closes. `open` and `comma` are positions among the tokens.
data Group { function: Function?, open: Size, comma: Size? = none, waiting_outside: Size }

type Parser {
  tokens: [Token],
  steps: List<Step> = [],
  waiting: List<Step> = [],  // Operators whose right side isn't complete yet.
  groups: List<Group> = [],
  needs_value: Bool = true,
}

spec fn is_recalled(token: Token, names: Names, steps: [Step]) -> Bool {
  :name(name) = token.symbol else return true
  names.entry(name) is some(:value(value))
    and any step in steps { step.span == token.span and step.action == :push(value) }
}

// Returns steps that leave exactly one value on the stack. A name is replaced by its value.
pub fn parse(tokens: [Token], names: Names) -> List<Step> {
  require not tokens.is_empty()

  // Each name has a value, and a step that pushes exactly that.
  claim if succeeds {
    every token in tokens { is_recalled(token, names, result) }
  }

  var parser = Parser { tokens }
  for at in 0..tokens.size {
    if parser.needs_value { parser.before_value(at, names) } else { parser.after_value(at) }
  }

  if parser.needs_value {
    end = tokens[tokens.size - 1].span.end
    fail Problem { span: Span { start: end, end }, message: ends_early }
  }

  if parser.groups.last() is some(group) {
    fail Problem { span: tokens[group.open].span, message: "this parenthesis is never closed" }
  }

  parser.release(0)
  parser.steps
}

fn Parser.before_value(edit self, at: Size, names: Names) {
  span = @tokens[at].span
  match @tokens[at].symbol {
    :literal(value) => {
      @steps.push(Step { action: :push(value), span })
      @needs_value = false
    }
    :name(name) => {
      value = names.get(name) catch reason { fail Problem { span, message: reason.message(name) } }
      @steps.push(Step { action: :push(value), span })
      @needs_value = false
    }
    :minus_sign => @waiting.push(Step { action: :negate, span })
    :open(function) => @groups.push(Group { function, open: at, waiting_outside: @waiting.size })
    :operator(:subtract) => fail Problem { span, message: lexer.nothing_to_subtract_from }
    :operator(_) | :comma | :close => fail Problem { span, message: "expected a value here" }
  }
}

fn Parser.after_value(edit self, at: Size) {
  span = @tokens[at].span
  match @tokens[at].symbol {
    :operator(operator) => {
      action = Action.apply(operator)
      @release(precedence(action))
      @waiting.push(Step { action, span })
      @needs_value = true
    }
    :comma => @start_run(at)
    :close => @close_group(at)
    :name(_) => fail Problem {
      span,
      message: `expected +, -, * or / before this name: lengths are written like 8' 3"`,
    }
    :literal(_) | :minus_sign | :open(_) => fail Problem {
      span,
      message: "expected +, -, * or / before this",
    }
  }
}

// Handles the comma between a function's pitch and its run.
fn Parser.start_run(edit self, comma: Size) {
  span = @tokens[comma].span
  @release(0)
  stray = Problem { span, message: "a comma only goes between a function's pitch and its run" }
  edit group = @groups.last() else fail stray
  function = group.function else fail stray
  if group.comma is not none { fail Problem { span, message: function.usage() } }
  group.comma = comma
  @needs_value = true
}

fn Parser.close_group(edit self, close: Size) {
  span = @tokens[close].span
  @release(0)
  group = @groups.pop() else fail Problem { span, message: "this parenthesis was never opened" }
  function = group.function else return
  comma = group.comma else fail Problem { span, message: function.usage() }
  call = Call { function, pitch: @between(group.open, comma), run: @between(comma, close) }
  @steps.push(Step { action: :call(call), span: @tokens[group.open].span })
}

// Returns the span of the tokens between two others.
fn Parser.between(self, before: Size, after: Size) -> Span {
  Span { start: @tokens[before + 1].span.start, end: @tokens[after - 1].span.end }
}

// Moves on the innermost group's waiting operators that have at least this precedence.
fn Parser.release(edit self, lowest: Int) {
  outside = @groups.last()?.waiting_outside else 0
  while @waiting.size > outside and precedence(@waiting[@waiting.size - 1].action) >= lowest {
    @steps.push(@waiting.remove(@waiting.size - 1))
  }
}

table precedence(action: Action) -> Int {
  :apply(:add) or :apply(:subtract)    => 1
  :apply(:multiply) or :apply(:divide) => 2
  :negate or :push(_) or :call(_)      => 3
}
