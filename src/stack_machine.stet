// Carries out the parser's steps on a stack of values.
import ./parser { Action, Step }
import ./problem { Problem }
import ./value { Refusal, Value }

pub fn run(steps: [Step]) -> Value {
  var stack = List<Value>()
  for step in steps {
    value = perform(step.action, edit stack) catch Refusal(refusal) {
      fail Problem { span: step.span, message: refusal.message() }
    }

    stack.push(value)
  }

  pop(edit stack)
}

// Takes the action's operands off the stack, and returns its result.
fn perform(action: Action, edit stack: List<Value>) -> Value {
  match action {
    :push(literal) => literal
    :negate => pop(edit stack).negate()
    :apply(operator) => {
      right = pop(edit stack)
      operator.apply(pop(edit stack), right)
    }
    :call(call) => {
      run = pop(edit stack)
      call.function.call(pop(edit stack), run) catch bad {
        span = if bad is :not_a_pitch(_) { call.pitch } else { call.run }
        fail Problem { span, message: bad.message() }
      }
    }
  }
}

fn pop(edit stack: List<Value>) -> Value {
  stack.pop() else panic("the parser gives every step its operands")
}
