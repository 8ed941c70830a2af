// Tests setting names and using them, and how a failed setting takes a name's value away.
import random { Rng }
import server/scenarios
import ./helpers { answer_alone, outcome_with_names, outcomes }
import ./main { expect_sheet }

test "setting a name prints it as it was typed, and its answer" {
  expect outcome_with_names(each("a=1'", " \ta \t= \t1'", "a = 1' # b = 2")) == `a = 1' 0"`
  expect outcome_with_names("Top_Plate2 = 2 / 4") == "Top_Plate2 = 1/2"
  expect outcome_with_names("pitch = 7:12") == "pitch = 7:12"
  expect outcome_with_names("drop=-wall") == `drop = -8' 0"`
  expect outcome_with_names(each("wall", "WALL", " (Wall) # = 9'")) == `8' 0"`
  expect outcome_with_names("# wall = 9'") == "no answer"
}

test "a name keeps its exact value, however it printed" {
  expect outcomes([`riser = 8' 11" / 14`, "14 * riser"], 8) == [`riser = 7-5/8"`, `8' 11"`]
  expect outcomes([`hair = 1/64"`, "64 * hair", `1" / hair`], 8) == [`hair = 0"`, `1"`, "64"]
  expect outcomes(
    [
      "factor = slope(6:12, 1') / 1'",
      "factor * factor",
      `factor * factor * 1/20"`,
      "nothing = factor * factor - 5/4",
      "1' / nothing",
    ],
    8,
  ) == ["factor = about 1.118034", "1-1/4", `1/8"`, "nothing = 0", "[/] can't divide by zero"]
}

test "a name stands where a value in parentheses could" {
  expect outcome_with_names(each(`wall - 3"`, "8' - plate", "wall - plate")) == `7' 9"`
  expect outcome_with_names("WALL / 3/4") == `10' 8"`
  expect outcome_with_names(each("wall+PLATE", "plate*n+wall + -plate")) == `8' 3"`
  expect outcomes([`both = 8' 3"`, "drop=-both", "2*-drop"])[2] == `16' 6"`
  expect outcome_with_names("wall + n") == "[+] can't add a number to a length"
  expect outcomes(["pitch = 6:12", "-pitch"])[1] == "[-] a pitch can't be negative"
}

test "a name never becomes part of a number, a length or a pitch" {
  expect outcome_with_names(each("2n", "2 n", "1/2n", "1.5n", "wall n"))
    .starts_with("[n] expected +, -, *")
  expect outcome_with_names("8' plate").starts_with("[plate] expected +, -, *")
  expect outcome_with_names("8 ft").starts_with("[ft] expected +, -, *")
  expect outcome_with_names("n 1/2").starts_with("[1/2] expected +, -, *")
  expect outcome_with_names("n.5").starts_with("[.5] expected +, -, *")
  expect outcome_with_names(`wall 3"`).starts_with(`[3"] expected +, -, *`)
  expect outcome_with_names("n(2)").starts_with("[(] expected +, -, *")
  expect outcome_with_names(`n"`).starts_with(`["] a foot or inch mark`)
  expect outcome_with_names("n'").starts_with("['] a foot or inch mark")
  expect outcome_with_names("n:12").starts_with("[:] a pitch is written")
  expect outcome_with_names("6:n").starts_with("[6:] a pitch is inches of rise")
}

test "a name that hasn't been set is pointed to" {
  expect outcome_with_names(
    each("wal", "0 * wal", "a = wal", "wal = wal", "wal(2)", "8' + 3 + wal")
  ) == "[wal] wal hasn't been set"
  expect outcome_with_names("wall2") == "[wall2] wall2 hasn't been set"
}

test "a name is spelled in ASCII, and starts with a letter" {
  expect outcome_with_names("_a = 1") == "[_] unexpected character _"
  expect outcome_with_names("façade = 1") == "[ç] unexpected character U+00E7"
}

test "an = is refused unless it follows one name at the start of a line" {
  line =
    each("= 1", "1 = 1", "2x4 = 1", "wall 2 = 9'", "wall + ft =", "(a) = 1", "a == 1", "a = b = 1")
  expect outcome_with_names(line).starts_with("[=] an = only goes after one name")
}

test "what follows the = is read as a line by itself" {
  line = each(`8' - 3"`, "8’ + 3", "- 3", "rise(6:12, n)", "(1", "1 +", "1 # a\rb")
  expect outcome_with_names(line).starts_with("[")
  expect outcome_with_names(each("a = {line}", "a={line}")) == outcome_with_names(line)
  expect outcome_with_names(each("a =", "a = # none")) == "[] expected a value, but the line ends"
}

test "rise and slope are functions just where a parenthesis follows" {
  expect outcomes(["slope = 5:12", "rise = rise(Slope, 12')", "slope (slope, 12')", "rise + rise"])
    == ["slope = 5:12", `rise = 5' 0"`, `13' 0"`, `10' 0"`]
  expect outcome_with_names(each("Rise(6:12, wall)", "RISE\t(6:12, wall)")) == `4' 0"`
  expect outcome_with_names("rise2(6:12, wall)") == "[rise2] rise2 hasn't been set"
}

test "a name can be set again to any kind, and earlier results stay as they were" {
  expect outcomes([
    `stud = 92-5/8"`,
    "total = 2 * stud",
    `STUD = 104-5/8"`,
    "total",
    "total = total + stud",
    "total = total / 1'",
    "total + 1",
  ])
    == [
      `stud = 7' 8-5/8"`,
      `total = 15' 5-1/4"`,
      `STUD = 8' 8-5/8"`,
      `15' 5-1/4"`,
      `total = 24' 1-7/8"`,
      "total = 24-5/32",
      "25-5/32",
    ]
}

fn no_value(name: Str, line: Int) -> Text {
  "[{name}] {name} has no value, because setting it failed at sheet:{line}"
}

test "any error on a line that sets a name takes its value away, until it's set again" {
  start = each("span =", " \tSPAN\t=", "span=")
  rest = each("", " # later", "= 1", " 1 = 1", " 3½", " 20' 6", " (1", " 1 / 0", " wal", " 1 #\r")
  given = outcomes(["span = 24'", start + rest, "Span", "span = 1", "span"])
  expect given[1].starts_with("[")
  expect given[2..] == [no_value("Span", 2), "span = 1", "1"]
}

type Hidden = Char where it != '\t' and not (32 <= Int(it) <= 126)

test "a hidden character anywhere in a setting takes the name's value away" (
  added: List<(u8, Hidden)>,
) {
  var characters = " Span_2\t= n".char_list()
  for (at, hidden) in added {
    characters.insert(at % (characters.size + 1), hidden)
    line = characters.map(c => "{c}").join("")
    given = outcomes(["n = 1", "span_2 = 24'", line, "span_2", "n"])
    expect given[2].starts_with("[")
    expect given[3..] == [no_value("span_2", 3), "1"]
  }
}

test "a setting that's spoiled by a hidden character takes the older value away" with scenarios {
  expect_sheet([
    ("span = 24'", :prints(`span = 24' 0"`)),
    ("span\u{a0}= 20'", :error_at_column(5)),
    ("slope(6:12, span/2)", :error_at_column(13)),
    ("span = 24'", :prints(`span = 24' 0"`)),
    ("\u{a0}span = 20'", :error_at_column(1)),
    ("slope(6:12, span/2)", :error_at_column(13)),
    ("span = 24'", :prints(`span = 24' 0"`)),
    ("\u{feff}Span = 20'", :error_at_column(1)),
    ("slope(6:12, span/2)", :error_at_column(13)),
    ("span = 24'", :prints(`span = 24' 0"`)),
    ("sp\u{200b}an = 20'", :error_at_column(3)),
    ("slope(6:12, span/2)", :error_at_column(13)),
    ("span = 24'", :prints(`span = 24' 0"`)),
    ("span += 1'", :error_at_column(7)),
    ("span\u{a0}20'", :error_at_column(5)),
    ("run\u{a0}= span/2", :error_at_column(4)),
    ("span", :prints(`24' 0"`)),
  ])
}

test "using a name whose first setting failed gives the line where it did" {
  expect outcomes(["", "span = *", "span"])[2] == no_value("span", 2)
}

test "a failed line that doesn't start with a name and an = changes no name" {
  line = each(
    "span +",
    "span-2 = 9'",
    "span 2 = 9'",
    "span += 1'",
    "a = span = 9'",
    "(span) = 9'",
    "\u{1b}[Aspan = 9'",
    "span\u{a0}+= 1'",
    "span\u{a0}2 = 9'",
    "sp\u{a0} an = 9'",
    "\u{feff}# span = 9'",
  )
  given = outcomes(["span = 24'", line, "span"])
  expect given[1].starts_with("[") and given[2] == `24' 0"`
}

test "a grade or a loose hyphen after the = takes a name's value away, and an arrow key doesn't"
    with scenarios {
  expect_sheet([
    ("x = 1'", :prints(`x = 1' 0"`)),
    ("x = #2", :error_at_column(5)),
    ("x", :error_at_column(1)),
    ("x = 2", :prints("x = 2")),
    ("x =- 3", :error_at_column(4)),
    ("x", :error_at_column(1)),
    ("span = 24'", :prints(`span = 24' 0"`)),
    ("\u{1b}[Aspan = 20'", :error_at_column(1)),
    ("span", :prints(`24' 0"`)),
  ])
}

test "a failure spreads to the names that are then set from it, and no further" {
  expect outcomes([
    "span = 24'",
    "run = span / 2",
    "eave = run + 1'",
    `Span = 20' - 6"`,
    "run = span / 2",
    "slope(5:12, run)",
    "0 * span",
    "eave",
    `span = 20'-6"`,
    "run",
    "run = span / 2",
    "eave =",
    "eave",
    "run = 9' # garage\rshed",
    "run",
    "span = span + 1",
    "span",
    "span = span",
    "span",
  ])
    == [
      `span = 24' 0"`,
      `run = 12' 0"`,
      `eave = 13' 0"`,
      `[-] this hyphen is ambiguous: write 8'-3" for one length, or 8' 0" - 3" to subtract`,
      no_value("span", 4),
      no_value("run", 5),
      no_value("span", 4),
      `13' 0"`,
      `span = 20' 6"`,
      no_value("run", 5),
      `run = 10' 3"`,
      "[] expected a value, but the line ends",
      no_value("eave", 12),
      "[\r] unexpected line break: a line has to end with LF or CR LF",
      no_value("run", 14),
      "[+] can't add a number to a length",
      no_value("span", 16),
      no_value("span", 16),
      no_value("span", 18),
    ]
}

// The model keeps no values. It keeps each name's expression, with the names in it written out, and
// gives the calculator that as one line.
type Written = expression(Text) | failed_on(Int)

// A piece of an expression, as it's typed and with its name written out. `unusable` is the error
// for a name that has no value.
data Operand { typed: Text, written_out: Text, unusable: Text? = none }

type Writer { rng: Rng, written: Map<Text, Written> = Map() }

const few_names: List<Text> = ["a", "A", "b_2", "B_2", "rise", "Rise"]
const few_values: List<Text> = ["8'", `3"`, `1/64"`, "1'-1 1/3\"", "slope(6:12, 1')", "3/7", "7:12"]

// In these, X and Y stand for operands.
const forms: List<Text> = [
  "X", "-X", "X + Y", "X - Y", "X*Y", "X / Y", "X / 7 + Y", "1' * (X / Y)", "slope(4:12, X) - Y",
  "rise(X, Y)", "X/Y", "X/7 - Y/-2",
]

fn Writer.pick(edit self, choices: [Text]) -> Text { choices[@rng.below(choices.size)] }

fn Writer.operand(edit self) -> Operand {
  name = @pick(few_names)
  known = @written.get(name.lower_ascii())

  // Most operands have a value, or else few lines would get an answer.
  if @rng.chance(if known is some(:expression(_)) { 0.2 } else { 0.9 }) {
    value = "({@pick(few_values)})"
    return Operand { typed: value, written_out: value }
  }

  unusable = match known {
    some(:expression(text)) => return Operand { typed: name, written_out: "({text})" }
    some(:failed_on(line)) => no_value(name, line)
    none => "[{name}] {name} hasn't been set"
  }

  Operand { typed: name, written_out: "", unusable }
}

// Returns a line, and how its outcome has to start if it's an error, or else all of its answer.
fn Writer.line(edit self, number: Int) -> (Text, Text) {
  form = @pick(forms)
  x = @operand()
  y = if form.contains("Y") { @operand() } else { x }
  typed = form.replace("X", x.typed).replace("Y", y.typed)
  written_out = form.replace("X", x.written_out).replace("Y", y.written_out)
  expected = x.unusable else y.unusable else {
    answer_alone(written_out, 1000) catch _ { none } else "["
  }

  if @rng.chance(0.2) { return (typed, expected) }

  name = @pick(few_names)
  is_refused = expected.starts_with("[")
  @written[name.lower_ascii()] = if is_refused {
    :failed_on(number)
  } else {
    :expression(written_out)
  }

  ("{name} = {typed}", if is_refused { expected } else { "{name} = {expected}" })
}

test "a sheet's answers are those of its lines with every name written out" (seed: u64) {
  var writer = Writer { rng: random.new(seed) }, lines = List<Text>(), expected = List<Text>()
  for number in 1..=24 {
    (line, wanted) = writer.line(number)
    lines.push(line)
    expected.push(wanted)
  }

  for at, given in outcomes(lines, 1000) {
    shown = if expected[at].starts_with("[") { given.first_bytes(expected[at].size) } else { given }
    expect (lines[..at + 1], shown) == (lines[..at + 1], expected[at][..])
  }
}
