// These tests run the real main on a simulated machine.
import server/scenarios { CommandResult, run_command, start_command, write_file }

const cuts = "# Wall A\n8' 1-1/8\" - 3 * 1-1/2\"  # stud\n\n(12' / 3/4 + -2.5\") / 7\n"

fn with_tool(scene: fn()) {
  scenarios.run(main, autostart: false, files: [("cuts", cuts)], scene)
}

test "each expression in a file or on standard input gets an answer" with scenarios {
  with_tool(() => {
    answers = CommandResult { stdout: "7' 8-5/8\"\n2' 3-1/16\"\n" }
    expect run_command("cuts") == answers
    expect run_command("", input: cuts) == answers
    expect run_command("-", input: cuts) == answers
    expect run_command("", input: "") == CommandResult {}
  })
}

test "the user picks the fraction" with scenarios {
  with_tool(() => {
    expect run_command("", input: "8' / 7").stdout == "1' 1-11/16\"\n"
    expect run_command("--round-to 1/32", input: "8' / 7").stdout == "1' 1-23/32\"\n"
    expect run_command("-r 1/8", input: "8' / 7").stdout == "1' 1-3/4\"\n"
    expect run_command("-r 1/7000", input: "8' / 7").stdout == "1' 1-5/7\"\n"
    expect run_command("-r 1/9223372036854775807", input: "8' / 7").stdout == "1' 1-5/7\"\n"
    expect run_command("-r 1", input: "8' / 7").stdout == "1' 2\"\n"
  })
}

test "the last fraction that's picked covers every file" with scenarios {
  with_tool(() => {
    write_file("seventh", "8' / 7")
    expect run_command("-r 1/2 seventh -r 1/32 seventh")
      == CommandResult { stdout: "1' 1-23/32\"\n1' 1-23/32\"\n" }
  })
}

test "a precision is refused unless it's 1 or 1/N" with scenarios {
  with_tool(() => {
    for precision in ["2", "16", "1/0", "3/8", "1/-2", "1/", "1/99999999999999999999"] {
      result = run_command("cuts -r {precision}")
      expect result.exit_code == 2 and result.stdout == ""
      expect result.stderr.contains("must be a fraction such as 1/8")
    }
  })
}

test "a refused line is pointed to, and the others are still answered" with scenarios {
  with_tool(() => {
    write_file("bad", "1'\n\n8' + 3\n2'")
    expect run_command("bad") == CommandResult {
      exit_code: 1,
      stdout: "1' 0\"\n2' 0\"\n",
      stderr: "bad:3:4: can't add a number to a length\n  8' + 3\n     ^\n",
    }

    expect run_command("", input: "1 +").stderr.starts_with("<stdin>:1:4: expected a value")
  })
}

test "two walls that are copied from a drawing are added up or refused" with scenarios {
  with_tool(() => {
    write_file("walls", "24' - 4 1/2\" + 12' - 6\"\n24'-4 1/2\" + 12'-6\"\n")
    expect run_command("walls") == CommandResult {
      exit_code: 1,
      stdout: "36' 10-1/2\"\n",
      stderr: "walls:1:5: this hyphen is ambiguous: write 8'-3\" for one length, or 8' 0\" - 3\" to subtract\n"
        + "  24' - 4 1/2\" + 12' - 6\"\n      ^\n",
    }

    expect run_command("", input: `8'-12"`).stderr.starts_with("<stdin>:1:3: ")
    expect run_command("", input: `8' 31/2"`).stderr.starts_with("<stdin>:1:4: ")
    expect run_command("", input: `8' +- 1/8"`).stderr.starts_with("<stdin>:1:4: ")
  })
}

test "a file from Windows is read, and bytes that aren't UTF-8 only matter outside comments"
    with scenarios {
  with_tool(() => {
    write_file("windows", concat(["\u{feff}1\r\n2 # ", [0xbd], "\r\n3", [0xbd], "\r\n"]))
    result = run_command("windows")
    expect result.stdout == "1\n2\n"
    expect result.stderr.starts_with("windows:3:2: unexpected character U+FFFD\n")
  })
}

test "a file whose lines end in a bare CR is refused, and not taken for one comment"
    with scenarios {
  with_tool(() => {
    write_file("mac", cuts.replace("\n", "\r"))
    result = run_command("mac")
    expect result.exit_code == 1 and result.stdout == ""
    expect result.stderr.starts_with("mac:1:9: ")
  })
}

test "a missing file exits with 2" with scenarios {
  with_tool(() => {
    expect run_command("x")
      == CommandResult { exit_code: 2, stderr: "framecalc: \"x\": no such file or folder\n" }
  })
}

test "several files are read in order, and an error gives its own file and line" with scenarios {
  with_tool(() => {
    write_file("first", "1\n2")
    write_file("second", "\u{feff}3\n4 +\n")
    expect run_command("first - first -", input: "5") == CommandResult { stdout: "1\n2\n5\n1\n2\n" }
    expect run_command("first second - first", input: "*") == CommandResult {
      exit_code: 1,
      stdout: "1\n2\n3\n1\n2\n",
      stderr: "second:2:4: expected a value, but the line ends\n  4 +\n     ^\n"
        + "<stdin>:1:1: expected a value here\n  *\n  ^\n",
    }
  })
}

test "a file that can't be read stops the run there" with scenarios {
  with_tool(() => {
    write_file("first", "1\n*\n")
    expect run_command("first x cuts -", input: "2") == CommandResult {
      exit_code: 2,
      stdout: "1\n",
      stderr: "first:2:1: expected a value here\n  *\n  ^\n"
        + "framecalc: \"x\": no such file or folder\n",
    }
  })
}

test "README.md's gable sheet runs as shown" with scenarios {
  with_tool(() => {
    write_file(
      "house.txt",
      """
        # The house's gable
        span = 24'-4 1/2"
        ridge = 1-1/2"
        pitch = 7:12
        run = (span - ridge)/2   # = to the ridge's face
        rise = rise(pitch, run)
        rafter = slope(pitch, run)
        tail = slope(pitch, 1'-4")
        rafter + tail
        rise
        """,
    )
    expect run_command("house.txt") == CommandResult {
      stdout: """
        span = 24' 4-1/2"
        ridge = 1-1/2"
        pitch = 7:12
        run = 12' 1-1/2"
        rise = 7' 0-7/8"
        rafter = 14' 0-7/16"
        tail = 1' 6-1/2"
        15' 7"
        7' 0-7/8"

        """,
    }
  })
}

test "a sheet halves and spaces things without blanks around its slashes" with scenarios {
  with_tool(() => {
    roof = "span = 28'-6\"\nridge = 1-1/2\"\nrun = (span - ridge)/2\nspan/2 - ridge/2\n"
      + "Rise(8:12, span/2)\nslope(5:12, span)/2\n"
    expect run_command("", input: roof) == CommandResult {
      stdout: "span = 28' 6\"\nridge = 1-1/2\"\nrun = 14' 2-1/4\"\n14' 2-1/4\"\n"
        + "9' 6\"\n15' 5-1/4\"\n",
    }

    wall = "wall = 24'\nbays = 3\nwall/16\"\nwall/bays/2\nwall/bays*2\n1' + wall/bays\n"
      + "1/bays\n3/(bays + 1)\nwall*2/slope(9:12, 8')\n"
    expect run_command("", input: wall) == CommandResult {
      stdout: "wall = 24' 0\"\nbays = 3\n18\n4' 0\"\n16' 0\"\n9' 0\"\n1/3\n3/4\n4-4/5\n",
    }

    stairs = "floor = 8' 11\"\nrisers = 14\nriser=floor/risers\nrisers*riser\n"
      + "factor = slope(6:12, 1')/1'\n1/factor/factor\n"
    expect run_command("", input: stairs) == CommandResult {
      stdout: "floor = 8' 11\"\nrisers = 14\nriser = 7-5/8\"\n8' 11\"\n"
        + "factor = about 1.118034\n4/5\n",
    }
  })
}

// Returns the line and column of each error.
fn spots(result: CommandResult) -> List<Text> {
  result.stderr.lines().filter_map(line => "{(try line.strip_prefix("<stdin>:")).cut(' ').0}")
}

test "a slash that can't divide is pointed to" with scenarios {
  with_tool(() => {
    meaningless = run_command(
      "",
      input: "span = 24'\nrun = span/2\nrun = span/0\nrun\n2/span\nspan/6:12\n"
        + "span/\n/span\nspan//2\nspan/4\n",
    )
    expect meaningless.exit_code == 1
    expect meaningless.stdout == "span = 24' 0\"\nrun = 12' 0\"\n6' 0\"\n"
    expect spots(meaningless) == ["3:11:", "4:1:", "5:2:", "6:5:", "7:6:", "8:1:", "9:6:"]

    ambiguous =
      run_command("", input: "wall = 8'\n7.5/2\n3 /4\n3/ 4\n6:12/2\nwall-2\n7.5 / 2\n(7.5)/2\n")
    expect ambiguous.exit_code == 1 and ambiguous.stdout == "wall = 8' 0\"\n3-3/4\n3-3/4\n"
    expect spots(ambiguous) == ["2:4:", "3:3:", "4:2:", "5:1:", "6:5:"]
  })
}

test "a divisor that reads two ways is refused at its bar or its hyphen" with scenarios {
  with_tool(() => {
    bars = run_command(
      "",
      input: "span = 24'\nspan/2/2\nspan/2/16\"\nspan/2/1'-4\"\n12'/3/4\nspan /2/2\nspan/ 2/2\n"
        + "span/-2/2\n(span)/2/2\nspan/2 / 2\nspan/2 / 16\"\n",
    )
    expect bars.stdout == "span = 24' 0\"\n6' 0\"\n9\n" and bars.exit_code == 1
    expect spots(bars) == ["2:7:", "3:7:", "4:7:", "5:6:", "6:8:", "7:8:", "8:8:", "9:9:"]

    hyphens = run_command(
      "",
      input: "span = 24'\nspan/2-3/4\"\nspan/2-1/2\nspan/ -2-1/2\n8'/1-1/2\"\n"
        + "run = span/2 - 3/4\"\nrun = span/2-3/4\"\nrun\n",
    )
    expect hyphens.stdout == "span = 24' 0\"\nrun = 11' 11-1/4\"\n" and hyphens.exit_code == 1
    expect spots(hyphens) == ["2:7:", "3:7:", "4:9:", "5:5:", "7:13:", "8:1:"]
  })
}

test "a divisor that reads one way keeps its answer" with scenarios {
  with_tool(() => {
    sheet = "span = 24'\nn = 2\n12' / 3/4\nspan / 2-3/4\"\nspan/(3/4)\nspan/2 3/4\"\n"
      + "span/1'-4 1/2\"\nspan/1' 4-1/2\"\nspan/n/2\nspan/2/n\n3/4\"/2\n12' / 3/n\n"
    expect run_command("", input: sheet) == CommandResult {
      stdout: "span = 24' 0\"\nn = 2\n16' 0\"\n104-8/11\n32' 0\"\n104-8/11\n"
        + "17-5/11\n17-5/11\n6' 0\"\n6' 0\"\n3/8\"\n2' 0\"\n",
    }
  })
}

test "a lumber grade isn't taken for a comment" with scenarios {
  with_tool(() => {
    result = run_command(
      "",
      input: "3 * 8' #2 + 2 * 10' #1\n16 #4 * 20'\n#2 rafters\n  #4 bar\n8' # #2 fir\n"
        + "stud = 8' #fir, #2\nstud = 9'#2\nstud\n3 * 8' + 2 * 10' # 2 grades\n",
    )
    expect result.stdout == "8' 0\"\nstud = 8' 0\"\n44' 0\"\n" and result.exit_code == 1
    expect spots(result) == ["1:8:", "2:4:", "7:10:", "8:1:"]
  })
}

const gable = "run = span / 2\nrafter = slope(pitch, run)\n"

test "names carry over from file to file, and so do their failures" with scenarios {
  with_tool(() => {
    write_file("house.txt", "pitch = 5:12\nspan = 24'")
    write_file("gable.txt", gable)
    write_file("garage.txt", "# Garage\nspan = 20' 6\n")
    expect run_command(
      "house.txt gable.txt garage.txt gable.txt - gable.txt",
      input: "span = 12'\n",
    )
      == CommandResult {
        exit_code: 1,
        stdout: """
          pitch = 5:12
          span = 24' 0"
          run = 12' 0"
          rafter = 13' 0"
          span = 12' 0"
          run = 6' 0"
          rafter = 6' 6"

          """,
        stderr: """
          garage.txt:2:12: a number after feet needs an inch mark, as in 8' 3"
            span = 20' 6
                       ^
          gable.txt:1:7: span has no value, because setting it failed at garage.txt:2
            run = span / 2
                  ^^^^
          gable.txt:2:23: run has no value, because setting it failed at gable.txt:1
            rafter = slope(pitch, run)
                                  ^^^

          """,
      }
  })
}

test "a setting that's spoiled by a hidden character takes the older value away" with scenarios {
  with_tool(() => {
    spoiled = ["span\u{a0}= 20'", "\u{a0}span = 20'", "\u{feff}Span = 20'", "sp\u{200b}an = 20'"]
    sheet = spoiled.map(line => "span = 24'\n{line}\nslope(6:12, span/2)\n").join("")
      + "span = 24'\nspan += 1'\nspan\u{a0}20'\nrun\u{a0}= span/2\nspan\n"
    result = run_command("", input: sheet)
    expect result.stdout == "span = 24' 0\"\n".repeat(5) + "24' 0\"\n" and result.exit_code == 1
    expect spots(result) == [
      "2:5:", "3:13:", "5:1:", "6:13:", "8:1:", "9:13:", "11:3:", "12:13:", "14:7:", "15:5:",
      "16:4:",
    ]
  })
}

test "a garage that's saved as UTF-16 isn't cut to the house's span" with scenarios {
  with_tool(() => {
    write_file("house.txt", "pitch = 5:12\nspan = 24'\n")
    write_file("gable.txt", "slope(pitch, span/2)\n")
    garage = each("", "\u{feff}", "\u{feff}# Garage\r\n") + "span = 20'" + each("\n", "\r\n")
    is_big_endian = each(false, true)
    var saved = List<u8>()
    for c in garage.chars {
      if is_big_endian { saved.put_be16(u16(Int(c))) } else { saved.put_le16(u16(Int(c))) }
    }

    write_file("garage.txt", saved)
    result =
      run_command("house.txt gable.txt garage.txt gable.txt - gable.txt", input: "span = 12'\n")
    expect result.stdout == "pitch = 5:12\nspan = 24' 0\"\n13' 0\"\nspan = 12' 0\"\n6' 6\"\n"
    expect result.exit_code == 1
    expect result.stderr.contains(
      "gable.txt:1:14: span has no value, because setting it failed at garage.txt:"
    )
  })
}

test "a missing garage isn't cut to the house's span" with scenarios {
  with_tool(() => {
    write_file("house.txt", "pitch = 9:12\nspan = 24'\n")
    write_file("gable.txt", gable)
    expect run_command("house.txt gable.txt garage.txt gable.txt") == CommandResult {
      exit_code: 2,
      stdout: "pitch = 9:12\nspan = 24' 0\"\nrun = 12' 0\"\nrafter = 15' 0\"\n",
      stderr: "framecalc: \"garage.txt\": no such file or folder\n",
    }
  })
}

test "a reader that goes away ends the tool with 141" with scenarios {
  with_tool(() => {
    process = start_command("cuts")
    process.close_output()
    expect process.wait_for_exit(1m) == 141
  })
}
