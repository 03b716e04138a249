// `--trace` and `--last`, in `run`, `play` and `set`.
import server/scenarios { CommandResult, run_command, write_file }
import ../main { printed, save_program, with_tool }
import ../samples { doubler, forwarder, overlapped }

const squarer =
  "inbox -> a\na -> mul.in\na -> mul.go\nwait\nwait\nwait\nwait\nmul.out -> outbox\n0 -> bell"

test "a trace shows each move, and each answer on the tick that it lands" with scenarios {
  with_tool(() => {
    save_program(
      "-6 -> mul.in\ninbox -> mul.go\n0 -> fetch.go\n6 -> jump.go\n5 -> add.go\nmul.out -> a\nmul.out -> outbox"
    )
    expect run_command("run forward p --trace") == printed(1, [
      " tick  move  tube                        capsule  just landed",
      "    1     0  -6 -> mul.in                     -6",
      "    2     1  inbox -> mul.go                   3",
      "    3     2  0 -> fetch.go                     0",
      "    4     3  6 -> jump.go                      6",
      "    5     4  5 -> add.go                       5",
      "    6     5  mul.out -> a                      0",
      "    7     6  mul.out -> outbox               -18  add.out=5  fetch.out=0  mul.out=-18  jump=6",
      "bag 1: on tick 7, letter 1 was -18 and should be 3",
      "wrong: 7 ticks",
    ])
  })
}

test "a trace names the comparer's answer" with scenarios {
  with_tool(() => {
    save_program("1 -> less.go\nwait\nwait\nless.out -> bell")
    expect run_command("run forward p --trace").stdout.lines()[4]
      == "    4     3  less.out -> bell                  1  less.out=1"
  })
}

test "a trace shows four answers that land together, and two jumps in a row" with scenarios {
  with_tool(() => {
    save_program("""
      9 -> file.go
      6 -> mul.in
      inbox -> mul.go
      0 -> fetch.go
      1 -> less.go
      5 -> add.go
      mul.out -> outbox
      mul.out -> outbox
      13 -> jump.go
      11 -> jump.go
      fetch.out -> outbox
      0 -> bell
      wait
      less.out -> outbox
      """)
    sheet = "task: Keep every clerk busy.\nbag: 7 => 0 42 9 1 5\n"
    expect run_command("play - p --trace", input: sheet) == printed(1, [
      " tick  move  tube                        capsule  just landed",
      "    1     0  9 -> file.go                      9",
      "    2     1  6 -> mul.in                       6",
      "    3     2  inbox -> mul.go                   7",
      "    4     3  0 -> fetch.go                     0",
      "    5     4  1 -> less.go                      1",
      "    6     5  5 -> add.go                       5",
      "    7     6  mul.out -> outbox                 0",
      "    8     7  mul.out -> outbox                42  add.out=5  less.out=1  fetch.out=9  mul.out=42",
      "    9     8  13 -> jump.go                    13",
      "   10     9  11 -> jump.go                    11",
      "   11    10  fetch.out -> outbox               9",
      "   12    13  less.out -> outbox                1  jump=13",
      "   13    11  0 -> bell                         0  jump=11",
      "bag 1: on tick 13, the bell rang with 4 of 5 posted",
      "wrong: 13 ticks",
    ])
  })
}

test "a trace changes nothing else, and is the same each time" with scenarios {
  with_tool(() => {
    save_program(overlapped)
    traced = run_command("run postage p --trace")
    expect run_command("run postage p --trace") == traced
    expect printed(traced.exit_code, traced.stdout.lines().filter(line => line.contains(":")))
      == run_command("run postage p")
  })
}

test "set traces on standard error, just as play does on standard output" with scenarios {
  with_tool(() => {
    save_program(doubler)

    // This is long enough to fill the trace's buffer several times.
    draft = "task: Double.\nbag: 1 => 2\nbag:{" 3".repeat(100)}"
    traced = run_command("set - p --trace", input: draft)
    expect traced.stdout == run_command("set - p", input: draft).stdout
    expect run_command("play - p --trace", input: "{draft} =>{" 6".repeat(100)}")
      == CommandResult { stdout: traced.stderr }
  })
}

test "--last shows the end of a delivered bag's trace, and needs no --trace" with scenarios {
  with_tool(() => {
    save_program(forwarder)
    expect run_command("run forward p --mail '3 4 5' --last 5") == printed(0, [
      " tick  move  tube                        capsule  just landed",
      "   10     1  inbox -> outbox                   5  jump=1",
      "   11     2  unread -> jump.if                 0",
      "   12     3  0 -> bin                          0",
      "   13     4  0 -> bin                          0",
      "   14     5  0 -> bell                         0",
      "bag 1: delivered in 14 ticks",
      "solved: 14 ticks",
    ])
  })
}

test "--last shows each bag's end, with answers to work that began before it" with scenarios {
  with_tool(() => {
    save_program(squarer)
    sheet = "task: Post the letter doubled.\nbag: 2 => 4\nbag: 3 => 6\nbag: 0 => 0\n"
    expect run_command("play - p --last 2 --trace", input: sheet) == printed(1, [
      " tick  move  tube                        capsule  just landed",
      "    8     7  mul.out -> outbox                 4  mul.out=4",
      "    9     8  0 -> bell                         0",
      "bag 1: delivered in 9 ticks",
      " tick  move  tube                        capsule  just landed",
      "    7     6  0 -> bin                          0",
      "    8     7  mul.out -> outbox                 9  mul.out=9",
      "bag 2: on tick 8, letter 1 was 9 and should be 6",
      "wrong: 17 ticks",
    ])
  })
}

test "a tick that faults isn't one of the last lines" with scenarios {
  with_tool(() => {
    save_program("{"inbox -> outbox\n".repeat(4)}0 -> bell")
    expect run_command("run forward p --trace --last 2 --mail '7 8 9'") == printed(1, [
      " tick  move  tube                        capsule  just landed",
      "    2     1  inbox -> outbox                   8",
      "    3     2  inbox -> outbox                   9",
      "bag 1: on tick 4, move 3 takes a letter from an empty inbox",
      "fault: 4 ticks",
    ])
  })
}

test "--last shows all of a short trace, and just the heading for a fault on tick 1"
    with scenarios {
  with_tool(() => {
    save_program("inbox -> outbox\n0 -> bell")
    sheet = "task: Post the first letter, if there is one.\nbag: 6 => 6\nbag: =>\n"
    expect run_command("play - p --last 10", input: sheet) == printed(1, [
      " tick  move  tube                        capsule  just landed",
      "    1     0  inbox -> outbox                   6",
      "    2     1  0 -> bell                         0",
      "bag 1: delivered in 2 ticks",
      " tick  move  tube                        capsule  just landed",
      "bag 2: on tick 1, move 0 takes a letter from an empty inbox",
      "fault: 3 ticks",
    ])
  })
}

test "--last shows the ticks before a long run is cut off" with scenarios {
  with_tool(() => {
    save_program("1 -> add.in\n1 -> jump.go\nadd.out -> add.go\nwait")
    expect run_command("run ledger p --limit 1000000 --last 3") == printed(1, [
      " tick  move  tube                        capsule  just landed",
      "999998     1  1 -> jump.go                      1  add.out=333332  jump=1",
      "999999     2  add.out -> add.go            333332",
      "1000000     3  0 -> bin                          0",
      "bag 1: still running after 1,000,000 ticks",
      "cut off: 1,000,000 ticks",
    ])
  })
}

test "set shows the last lines on standard error, for answered and open bags" with scenarios {
  with_tool(() => {
    save_program(squarer)
    draft = "task: Post the letter squared.\nbag: 3 => 9\nbag: -4\n"
    expect run_command("set - p --last 2", input: draft) == CommandResult {
      stdout: "task: Post the letter squared.\nlimit: 100000\n"
        + "bag: 3 => 9\nbag: -4 => 16\nexpress: 18\n",
      stderr: """
         tick  move  tube                        capsule  just landed
            8     7  mul.out -> outbox                 9  mul.out=9
            9     8  0 -> bell                         0
        bag 1: delivered in 9 ticks
         tick  move  tube                        capsule  just landed
            8     7  mul.out -> outbox                16  mul.out=16
            9     8  0 -> bell                         0
        bag 2: delivered in 9 ticks
        solved: 18 ticks

        """,
    }
  })
}

test "set shows the last line of an open bag that faults, and prints no sheet" with scenarios {
  with_tool(() => {
    save_program("inbox -> add.go\nwait\nadd.out -> outbox")
    expect run_command("set - p --last 1", input: "task: Post the letter.\nbag: 77\n")
      == CommandResult {
        exit_code: 1,
        stderr: """
           tick  move  tube                        capsule  just landed
              3     2  add.out -> outbox                77  add.out=77
          bag 1: on tick 4, there's no move 3, and the bell hasn't rung
          fault: 4 ticks

          """,
      }
  })
}

test "--last takes just the numbers that --limit does" with scenarios {
  with_tool(() => {
    save_program(forwarder)
    write_file("s", "task: Forward.\nbag: 1 => 1")
    command = each("run forward p", "play s p", "set s p")
    for bad in ["0", "-1", "x", "1.5", "1,000", "''", "9223372036854775808", ""] {
      message = run_command("run forward p --limit {bad}").stderr.replace("--limit", "--last")
      expect message.contains("--last")
      expect run_command("{command} --last {bad}")
        == CommandResult { exit_code: 2, stderr: message }
    }

    for large in ["+500", "0500", "9223372036854775807"] {
      expect run_command("run forward p --limit {large}").exit_code == 0
      expect run_command("{command} --last {large}") == run_command("{command} --trace")
    }
  })
}

test "the help mentions --last" with scenarios {
  with_tool(() => {
    expect run_command("{each("run", "play", "set")} --help").stdout.contains("--last N")
  })
}
