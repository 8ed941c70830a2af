// Tests the command's files, options and exit codes, by running main on a simulated machine.
import server/scenarios { CommandResult, run_command, start_command, write_file }

const cuts = """
  # Wall A
  8' 1-1/8" - 3 * 1-1/2"  # stud

  (12' / 3/4 + -2.5") / 7

  """

pub fn with_tool(scene: fn()) {
  scenarios.run(main, autostart: false, files: [("cuts", cuts)], scene)
}

// Ends each line with LF.
fn text_of(lines: [Text]) -> Text { lines.map(line => "{line}\n").join("") }

// What the command does with one line. Columns count characters from 1.
pub type Reply = prints(Text) | error_at_column(Int) | nothing

// Returns the line and column of each error.
fn error_spots(result: CommandResult) -> List<Text> {
  result.stderr.lines().filter_map(line => "{(try line.strip_prefix("<stdin>:")).cut(' ').0}")
}

// Types each row's line into the command. Expects just those replies, and the exit code that goes
// with them.
pub fn expect_sheet(rows: [(Text, Reply)], options: Str = "", line_end: Str = "\n") {
  var input = "", answers = "", spots = List<Text>()
  for at, (line, reply) in rows {
    input += line + line_end
    match reply {
      :prints(answer) => answers += "{answer}\n"
      :error_at_column(column) => spots.push("{at + 1}:{column}:")
      :nothing => {}
    }
  }

  with_tool(() => {
    result = run_command(options, input: input)
    expect result.stdout == answers
    expect error_spots(result) == spots
    expect result.exit_code == if spots.is_empty() { 0 } else { 1 }
  })
}

test "each expression in a file or on standard input gets an answer" with scenarios {
  with_tool(() => {
    answers = CommandResult { stdout: text_of([`7' 8-5/8"`, `2' 3-1/16"`]) }
    expect run_command("cuts") == answers
    expect run_command("", input: cuts) == answers
    expect run_command("-", input: cuts) == answers
    expect run_command("", input: "") == CommandResult {}
  })
}

test "the user picks the fraction" with scenarios {
  with_tool(() => {
    expect run_command("", input: "8' / 7").stdout == "1' 1-11/16\"\n"
    expect run_command("--round-to 1/32", input: "8' / 7").stdout == "1' 1-23/32\"\n"
    expect run_command("-r 1/8", input: "8' / 7").stdout == "1' 1-3/4\"\n"
    expect run_command("-r 1/7000", input: "8' / 7").stdout == "1' 1-5/7\"\n"
    expect run_command("-r 1/9223372036854775807", input: "8' / 7").stdout == "1' 1-5/7\"\n"
    expect run_command("-r 1", input: "8' / 7").stdout == "1' 2\"\n"
  })
}

test "the last fraction that's picked covers every file" with scenarios {
  with_tool(() => {
    write_file("seventh", "8' / 7")
    expect run_command("-r 1/2 seventh -r 1/32 seventh")
      == CommandResult { stdout: text_of([`1' 1-23/32"`, `1' 1-23/32"`]) }

    write_file("rough.txt", "bay = 8' / 7\n")
    write_file("trim.txt", "bay - 3/4\"\n")
    expect run_command("-r 1/2 rough.txt -r 1/32 trim.txt")
      == CommandResult { stdout: text_of([`bay = 1' 1-23/32"`, `1' 0-31/32"`]) }
  })
}

test "a precision is refused unless it's 1 or 1/N" with scenarios {
  with_tool(() => {
    for precision in ["2", "16", "1/0", "3/8", "1/-2", "1/", "1/99999999999999999999"] {
      result = run_command("cuts -r {precision}")
      expect result.exit_code == 2 and result.stdout == ""
      expect result.stderr.contains("must be a fraction such as 1/8")
    }
  })
}

test "a refused line is pointed to, and the others are still answered" with scenarios {
  with_tool(() => {
    write_file(
      "bad",
      """
        1'

        8' + 3
        2'
        """,
    )
    expect run_command("bad") == CommandResult {
      exit_code: 1,
      stdout: """
        1' 0"
        2' 0"

        """,
      stderr: """
        bad:3:4: can't add a number to a length
          8' + 3
             ^

        """,
    }

    expect run_command("", input: "1 +").stderr.starts_with("<stdin>:1:4: expected a value")
  })
}

test "a file from Windows is read, and bytes that aren't UTF-8 only matter outside comments"
    with scenarios {
  with_tool(() => {
    write_file("windows", concat(["\u{feff}1\r\n2 # ", [0xbd], "\r\n3", [0xbd], "\r\n"]))
    result = run_command("windows")
    expect result.stdout == text_of(["1", "2"])
    expect result.stderr.starts_with("windows:3:2: unexpected character U+FFFD\n")
  })
}

test "a sheet from Windows may have primes for marks, but ½ only in a comment" with scenarios {
  expect_sheet(
    [
      ("\u{feff}8′ 3-1/2\u{2033}", :prints(`8' 3-1/2"`)),
      (`16/2' 3"`, :prints(`8' 3"`)),
      ("8' #½", :prints(`8' 0"`)),
      ("8' #.5", :prints(`8' 0"`)),
      (`3½"`, :error_at_column(2)),
    ],
    line_end: "\r\n",
  )
}

test "a file whose lines end in a bare CR is refused, and not taken for one comment"
    with scenarios {
  with_tool(() => {
    write_file("mac", cuts.replace("\n", "\r"))
    result = run_command("mac")
    expect result.exit_code == 1 and result.stdout == ""
    expect result.stderr.starts_with("mac:1:9: ")
  })
}

test "a missing file exits with 2" with scenarios {
  with_tool(() => {
    expect run_command("x")
      == CommandResult { exit_code: 2, stderr: "framecalc: \"x\": no such file or folder\n" }
  })
}

test "several files are read in order, and an error gives its own file and line" with scenarios {
  with_tool(() => {
    write_file("first", text_of(["1", "2"]).trim_end())
    write_file("second", text_of(["\u{feff}3", "4 +"]))
    expect run_command("first - first -", input: "5")
      == CommandResult { stdout: text_of(["1", "2", "5", "1", "2"]) }
    expect run_command("first second - first", input: "*") == CommandResult {
      exit_code: 1,
      stdout: text_of(["1", "2", "3", "1", "2"]),
      stderr: """
        second:2:4: expected a value, but the line ends
          4 +
             ^
        <stdin>:1:1: expected a value here
          *
          ^

        """,
    }
  })
}

test "a file that can't be read stops the run there" with scenarios {
  with_tool(() => {
    write_file("first", text_of(["1", "*"]))
    expect run_command("first x cuts -", input: "2") == CommandResult {
      exit_code: 2,
      stdout: "1\n",
      stderr: """
        first:2:1: expected a value here
          *
          ^
        framecalc: "x": no such file or folder

        """,
    }
  })
}

test "README.md's gable sheet runs as shown" with scenarios {
  with_tool(() => {
    write_file(
      "house.txt",
      """
        # The house's gable
        span = 24'-4 1/2"
        ridge = 1-1/2"
        pitch = 7:12
        run = (span - ridge)/2   # = to the ridge's face
        rise = rise(pitch, run)
        rafter = slope(pitch, run)
        tail = slope(pitch, 1'-4")
        rafter + tail
        rise
        """,
    )
    expect run_command("house.txt") == CommandResult {
      stdout: """
        span = 24' 4-1/2"
        ridge = 1-1/2"
        pitch = 7:12
        run = 12' 1-1/2"
        rise = 7' 0-7/8"
        rafter = 14' 0-7/16"
        tail = 1' 6-1/2"
        15' 7"
        7' 0-7/8"

        """,
    }
  })
}

const gable = text_of(["run = span / 2", "rafter = slope(pitch, run)"])

test "names carry over from file to file, and so do their failures" with scenarios {
  with_tool(() => {
    write_file("house.txt", text_of(["pitch = 5:12", "span = 24'"]).trim_end())
    write_file("gable.txt", gable)
    write_file("garage.txt", text_of(["# Garage", "span = 20' 6"]))
    expect run_command(
      "house.txt gable.txt garage.txt gable.txt - gable.txt",
      input: "span = 12'\n",
    )
      == CommandResult {
        exit_code: 1,
        stdout: """
          pitch = 5:12
          span = 24' 0"
          run = 12' 0"
          rafter = 13' 0"
          span = 12' 0"
          run = 6' 0"
          rafter = 6' 6"

          """,
        stderr: """
          garage.txt:2:12: a number after feet needs an inch mark, as in 8' 3"
            span = 20' 6
                       ^
          gable.txt:1:7: span has no value, because setting it failed at garage.txt:2
            run = span / 2
                  ^^^^
          gable.txt:2:23: run has no value, because setting it failed at gable.txt:1
            rafter = slope(pitch, run)
                                  ^^^

          """,
      }
  })
}

test "a garage that's saved as UTF-16 isn't cut to the house's span" with scenarios {
  with_tool(() => {
    write_file("house.txt", text_of(["pitch = 5:12", "span = 24'"]))
    write_file("gable.txt", "slope(pitch, span/2)\n")
    garage = each("", "\u{feff}", "\u{feff}# Garage\r\n") + "span = 20'" + each("\n", "\r\n")
    is_big_endian = each(false, true)
    var saved = List<u8>()
    for c in garage.chars {
      if is_big_endian { saved.put_be16(u16(Int(c))) } else { saved.put_le16(u16(Int(c))) }
    }

    write_file("garage.txt", saved)
    result =
      run_command("house.txt gable.txt garage.txt gable.txt - gable.txt", input: "span = 12'\n")
    expect result.stdout
      == text_of(["pitch = 5:12", `span = 24' 0"`, `13' 0"`, `span = 12' 0"`, `6' 6"`])
    expect result.exit_code == 1
    expect result.stderr.contains(
      "gable.txt:1:14: span has no value, because setting it failed at garage.txt:"
    )
  })
}

test "a missing garage isn't cut to the house's span" with scenarios {
  with_tool(() => {
    write_file("house.txt", text_of(["pitch = 9:12", "span = 24'"]))
    write_file("gable.txt", gable)
    expect run_command("house.txt gable.txt garage.txt gable.txt") == CommandResult {
      exit_code: 2,
      stdout: text_of(["pitch = 9:12", `span = 24' 0"`, `run = 12' 0"`, `rafter = 15' 0"`]),
      stderr: "framecalc: \"garage.txt\": no such file or folder\n",
    }
  })
}

test "a reader that goes away ends the tool with 141" with scenarios {
  with_tool(() => {
    process = start_command("cuts")
    process.close_output()
    expect process.wait_for_exit(1m) == 141
  })
}
