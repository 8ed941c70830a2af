// Holds the calculator to a plain recursive parser on lines that may be wrong in any way. They have
// to agree on whether a line gets an answer, and on the spot that its error points to.
import ./helpers { answer_alone }

table Piece       | text: Str {
  number          | "2"
  length          | "1'"
  pitch           | "6:12"
  negative_length | "-1'"
  plus            | "+"
  minus           | "-"
  times           | "*"
  over            | "/"
  open            | "("
  negative_open   | "-("
  rise            | "rise("
  comma           | ","
  close           | ")"
}

// `power` is the power of an inch that it's measured in, and is none for a pitch.
data Quantity { power: Int?, amount: F64 }

// Each case has the position of the piece that's at fault.
type Malformed = misplaced(Size) | ends_early | unclosed(Size)

// A line that's malformed is reported first, so the first piece that has no meaning is only noted.
type Reader { pieces: [Piece], at: Size = 0, meaningless: Size? = none }

fn Reader.refuse(edit self, at: Size) { @meaningless = @meaningless else at }

fn Reader.sum(edit self) -> Quantity {
  var left = @product()
  while @pieces.get(@at) is some(:plus | :minus) {
    at = @at
    @at += 1
    right = @product()
    if left.power is none or left.power != right.power { @refuse(at) }
    left.amount += if @pieces[at] == :plus { right.amount } else { -right.amount }
  }

  left
}

fn Reader.product(edit self) -> Quantity {
  var left = @factor()
  while @pieces.get(@at) is some(:times | :over) {
    at = @at
    @at += 1
    right = @factor()
    if (left.power, right.power) is (some(a), some(b)) {
      left = if @pieces[at] == :times {
        Quantity { power: a + b, amount: left.amount * right.amount }
      } else {
        if right.amount.abs() < 1e-12 { @refuse(at) }
        Quantity { power: a - b, amount: left.amount / right.amount }
      }
    }

    if right.power is none or left.power is not some(0 | 1) { @refuse(at) }
  }

  left
}

fn Reader.factor(edit self) -> Quantity {
  start = @at
  piece = @pieces.get(start) else fail Malformed.ends_early
  @at += 1
  match piece {
    :number => Quantity { power: 0, amount: 2.0 }
    :length => Quantity { power: 1, amount: 12.0 }
    :negative_length => Quantity { power: 1, amount: -12.0 }
    :pitch => Quantity { power: none, amount: 6.0 }
    :open => @sum_before(:close, start)
    :negative_open => {
      inner = @sum_before(:close, start)
      if inner.power is none { @refuse(start) }
      Quantity { ..inner, amount: -inner.amount }
    }
    :rise => {
      pitch = @sum_before(:comma, start)
      run_start = @at
      run = @sum_before(:close, start)
      if pitch.power is not none { @refuse(start + 1) }
      if run.power != 1 or run.amount < -1e-12 { @refuse(run_start) }
      Quantity { power: 1, amount: run.amount / 2.0 }
    }
    :plus | :minus | :times | :over | :comma | :close => fail Malformed.misplaced(start)
  }
}

fn Reader.sum_before(edit self, ending: Piece, open: Size) -> Quantity {
  inner = @sum()
  next = @pieces.get(@at) else fail Malformed.unclosed(open)
  if next != ending { fail Malformed.misplaced(@at) }
  @at += 1
  inner
}

fn Reader.line(edit self) -> Quantity {
  whole = @sum()
  if @at < @pieces.size { fail Malformed.misplaced(@at) }
  whole
}

fn written(pieces: [Piece]) -> Text { pieces.map(piece => piece.text).join(" ") }

fn offset(pieces: [Piece], at: Size) -> Int { pieces[..at].sum(piece => piece.text.size + 1) }

fn kind_or_spot(line: Str) -> Text {
  answer = answer_alone(line, 16) catch problem { return "error at {problem.span.start}" }
  text = answer else return "no answer"
  if text.ends_with("\"") { "length" } else if text.ends_with(":12") { "pitch" } else { "number" }
}

// Returns false if no more pieces could mend the line.
fn expect_agreement(pieces: [Piece]) -> Bool {
  line = written(pieces)
  var reader = Reader { pieces }, can_go_on = true
  expected = {
    whole = reader.line()
    match (reader.meaningless, whole.power) {
      (some(at), _) => "error at {offset(pieces, at)}"
      (none, none) => "pitch"
      (none, some(power)) => if power == 1 { "length" } else { "number" }
    }
  } catch fault {
    can_go_on = fault is not :misplaced(_)
    match fault {
      :misplaced(at) => "error at {offset(pieces, at)}"
      :ends_early => "error at {line.size}"
      :unclosed(at) => "error at {offset(pieces, at) + Int(pieces[at] == :negative_open)}"
    }
  }

  expect (line, kind_or_spot(line)) == (line, expected)
  can_go_on
}

// Tries each piece after these, and returns the ones that a line could go on from.
fn try_each_next(pieces: [Piece]) -> List<Piece> {
  Piece.all.filter(next => expect_agreement(pieces + [next]))
}

fn try_every_line(pieces: [Piece], most: Size) {
  if pieces.size == most { return }
  for next in try_each_next(pieces) { try_every_line(pieces + [next], most) }
}

test "every line of up to seven pieces is answered, or refused at the right spot" {
  try_every_line([], 7)
}

type Choices = List<u8> where it.size <= 24

test "a long generated line is answered, or refused at the right spot" (choices: Choices) {
  var pieces = List<Piece>()
  for choice in choices {
    allowed = try_each_next(pieces)
    pieces.push(allowed[choice % allowed.size])
  }
}
