// These tests run the real main on a simulated machine.
import server/scenarios { CommandResult, run_command, start_command, write_file }

const patient: [u8] = embed "../solutions/postage-patient.moves"
const overlapped: [u8] = embed "../solutions/postage-overlapped.moves"

fn with_tool(scene: fn()) { scenarios.run(main, autostart: false, scene) }

// Saves a listing's bytes in the file p.
fn save_program(text: [u8]) {
  write_file("p", moves.encode(listing.parse(text.utf8_lossy())))
}

fn printed(exit_code: Int, lines: [Str]) -> CommandResult {
  CommandResult { exit_code, stdout: lines.join("\n") + "\n" }
}

test "the patient solution solves postage, and the overlapped one is express" with scenarios {
  with_tool(() => {
    save_program(patient)
    expect run_command("run postage p") == printed(0, [
      "bag 1: delivered in 39 ticks",
      "bag 2: delivered in 51 ticks",
      "bag 3: delivered in 1,203 ticks",
      "solved: 1,293 ticks (the express time is 541)",
    ])

    save_program(overlapped)
    expect run_command("run postage p") == printed(0, [
      "bag 1: delivered in 17 ticks",
      "bag 2: delivered in 22 ticks",
      "bag 3: delivered in 502 ticks",
      "express: 541 ticks (the express time is 541)",
    ])
  })
}

test "a program that only knows the example is wrong" with scenarios {
  with_tool(() => {
    save_program("9 -> outbox\n0 -> bell")
    expect run_command("run heaviest p") == printed(1, [
      "bag 1: delivered in 2 ticks",
      "bag 2: on tick 1, letter 1 was 9 and should be 7",
      "wrong: 3 ticks",
    ])
  })
}

test "an empty program is refused" with scenarios {
  with_tool(() => {
    write_file("s", doubles)
    options = each("", "--trace", "--last 2")
    refusal = "refused: the program has no moves"
    expect run_command("run forward - {options}") == printed(3, [refusal])
    expect run_command("play s - {options}") == printed(3, [refusal])
    expect run_command("set s - {options}") == CommandResult { exit_code: 3, stderr: "{refusal}\n" }
  })
}

test "running past the last move is a fault" with scenarios {
  with_tool(() => {
    save_program("wait")
    expect run_command("run forward p") == printed(1, [
      "bag 1: on tick 2, there's no move 1, and the bell hasn't rung",
      "fault: 2 ticks",
    ])
  })
}

test "a program that never finishes is cut off at the challenge's limit, or the one given"
    with scenarios {
  with_tool(() => {
    save_program("0 -> jump.go\nwait\nwait")
    expect run_command("run forward p")
      == printed(1, ["bag 1: still running after 100,000 ticks", "cut off: 100,000 ticks"])
    expect run_command("run forward p --limit 7")
      == printed(1, ["bag 1: still running after 7 ticks", "cut off: 7 ticks"])
  })
}

test "a missing desk is refused even in a move that would never be made" with scenarios {
  with_tool(() => {
    write_file("p", [0x00, 0x05, 0, 0, 0x00, 0x77, 0, 0])
    expect run_command("run forward p")
      == printed(3, ["refused: move 1: there's no desk 0x77 to send to"])
  })
}

test "a trace shows each move, and each answer on the tick that it lands" with scenarios {
  with_tool(() => {
    save_program(
      "-6 -> mul.in\ninbox -> mul.go\n0 -> fetch.go\n6 -> jump.go\n5 -> add.go\nmul.out -> a\nmul.out -> outbox"
    )
    expect run_command("run forward p --trace") == printed(1, [
      " tick  move  tube                        capsule  just landed",
      "    1     0  -6 -> mul.in                     -6",
      "    2     1  inbox -> mul.go                   3",
      "    3     2  0 -> fetch.go                     0",
      "    4     3  6 -> jump.go                      6",
      "    5     4  5 -> add.go                       5",
      "    6     5  mul.out -> a                      0",
      "    7     6  mul.out -> outbox               -18  add.out=5  fetch.out=0  mul.out=-18  jump=6",
      "bag 1: on tick 7, letter 1 was -18 and should be 3",
      "wrong: 7 ticks",
    ])
  })
}

test "a trace names the comparer's answer" with scenarios {
  with_tool(() => {
    save_program("1 -> less.go\nwait\nwait\nless.out -> bell")
    expect run_command("run forward p --trace").stdout.lines()[4]
      == "    4     3  less.out -> bell                  1  less.out=1"
  })
}

test "a trace changes nothing else, and is the same each time" with scenarios {
  with_tool(() => {
    save_program(overlapped)
    traced = run_command("run postage p --trace")
    expect run_command("run postage p --trace") == traced
    expect printed(traced.exit_code, traced.stdout.lines().filter(line => line.contains(":")))
      == run_command("run postage p")
  })
}

test "a player's own mail is judged, but isn't raced" with scenarios {
  with_tool(() => {
    save_program(overlapped)
    expect run_command("run postage p --mail '-1 2 3 4 5 2147483647'")
      == printed(0, ["bag 1: delivered in 17 ticks", "solved: 17 ticks"])
    expect run_command("run forward p --mail 8") == printed(1, [
      "bag 1: on tick 2, move 1 takes a letter from an empty inbox",
      "fault: 2 ticks",
    ])
  })
}

test "mail that the challenge doesn't allow isn't run" with scenarios {
  with_tool(() => {
    expect run_command("run returns - --mail ''") == CommandResult {
      exit_code: 2,
      stderr: "post: the mail for returns has to be from 1 to 255 letters (see --help)\n",
    }

    expect run_command("run forward - --mail {each("1,2", "2147483648")}") == CommandResult {
      exit_code: 2,
      stderr: "post: --mail takes 32-bit numbers, with spaces between them (see --help)\n",
    }
  })
}

test "the handbook gives a challenge's terms, the desks' bytes and the delays" with scenarios {
  with_tool(() => {
    expect run_command("challenges").stdout.contains("""
      postage: Each parcel is a weight and then a rate. Post weight * rate + 10 for each.
        mail     three pairs of letters or more
        example  2 5 3 7 1 9  =>  20 31 19
        express  541 ticks for all 3 bags
        limit    100,000 ticks for each
      """)

    desks = run_command("desks").stdout.lines()
    expect desks.has("  21  mul.go    starts mul.in * capsule")
    expect desks.has("Delays: adder 2, comparer 3, fetcher 4, multiplier 5, dispatcher 3.")
  })
}

test "assemble prints bytes, or else only the mistake" with scenarios {
  with_tool(() => {
    expect run_command("assemble -", input: "258 -> add.go\n").stdout.bytes == [0x00, 0x11, 1, 2]
    expect run_command("assemble -", input: "wait\n1 -> attic\n") == CommandResult {
      exit_code: 3,
      stderr: "post: line 2: there's no desk 'attic' to send to\n",
    }
  })
}

test "assemble makes no empty program, and names a bad line first" with scenarios {
  with_tool(() => {
    expect run_command("assemble -", input: each("", "# To do.\n\nstart:\n"))
      == CommandResult { exit_code: 3, stderr: "post: the listing has no moves\n" }
    expect run_command("assemble -", input: "start:\nstart:\n")
      == CommandResult { exit_code: 3, stderr: "post: line 2: there's already a label 'start'\n" }
  })
}

test "trouble with the command line or a file exits with 2" with scenarios {
  with_tool(() => {
    expect run_command("run forward x")
      == CommandResult { exit_code: 2, stderr: "post: \"x\": no such file or folder\n" }
    expect run_command("run juggling -").exit_code == 2
    expect run_command("run forward - --limit 0").exit_code == 2
    expect run_command("--help").stdout.contains("usage")
  })
}

test "a reader that goes away ends the tool with 141" with scenarios {
  with_tool(() => {
    save_program(patient)
    process = start_command("run postage p")
    process.close_output()
    expect process.wait_for_exit(1m) == 141
  })
}

test "sheet prints a challenge with all of its bags" with scenarios {
  with_tool(() => {
    expect run_command("sheet ledger") == printed(0, [
      "task: Start x at 0. For each k from n down to 1, set x to 31 * x + k. Post x.",
      "limit: 200000000",
      "bag: 3 => 2946",
      "bag: 1 => 1",
      "bag: 5000000 => -775546272",
      "bag: 2 => 63",
      "express: 35000062",
    ])

    expect run_command("sheet juggling").exit_code == 2
  })
}

const doubler = """
          next -> jump.in
  next:   inbox -> a
          a -> add.in
          a -> add.go
          unread -> jump.if
          add.out -> outbox
          wait
          0 -> bell
  """

const doubles = """
  task: Post each letter doubled: #1 first.
  limit: 100000
  bag: 1 2 3 => 2 4 6
  bag: -5 => -10
  bag: 2147483647 0 => -2 0
  express: 42

  """

test "play judges a program on a sheet, and ranks it if there's an express time" with scenarios {
  with_tool(() => {
    save_program(doubler)
    (line, verdict) = each(
      ("express: 42", "express: 42 ticks (the express time is 42)"),
      ("express: 41", "solved: 42 ticks (the express time is 41)"),
      ("", "solved: 42 ticks"),
      (
        "express: 9223372036854775807",
        "express: 42 ticks (the express time is 9,223,372,036,854,775,807)",
      ),
    )

    write_file("s", doubles.replace("express: 42", line))
    expect run_command("play s p") == printed(0, [
      "bag 1: delivered in 20 ticks",
      "bag 2: delivered in 8 ticks",
      "bag 3: delivered in 14 ticks",
      verdict,
    ])
  })
}

test "play cuts off each bag at the sheet's limit, or the one given" with scenarios {
  with_tool(() => {
    save_program("wait\n{doubler}")
    sheet = "task: Double.\nlimit: 20\nexpress: 42\n"
      + "bag: -5 => -10\nbag: 2147483647 0 => -2 0\nbag: 1 2 3 => 2 4 6\n"
    expect run_command("play - p", input: sheet) == printed(1, [
      "bag 1: delivered in 9 ticks",
      "bag 2: delivered in 15 ticks",
      "bag 3: still running after 20 ticks",
      "cut off: 44 ticks",
    ])

    expect run_command("play - p --limit 21", input: sheet).stdout
      .ends_with("solved: 45 ticks (the express time is 42)\n")
    expect run_command("play - p --limit 8", input: sheet)
      == printed(1, ["bag 1: still running after 8 ticks", "cut off: 8 ticks"])
  })
}

test "play checks the whole sheet before the program" with scenarios {
  with_tool(() => {
    write_file("p", [0x7f, 0x05, 0, 0])
    write_file(
      "s",
      "task: Post each letter doubled.\n# Not set yet.\nbag: 1 => 2\nbag: 3\nlimit: 0\n",
    )
    expect run_command("play s {each("p", "missing")}") == CommandResult {
      exit_code: 2,
      stderr: "post: line 4: this bag has no answer yet, so the sheet has to be set first\n",
    }

    expect run_command("play - p", input: "task: t")
      == CommandResult { exit_code: 2, stderr: "post: the sheet has no bag\n" }
    expect run_command("play - p --limit 5", input: "{doubles}limit: 5").exit_code == 2
    expect run_command("play - p", input: doubles)
      == printed(3, ["refused: move 0: there's no desk 0x7f to send from"])
  })
}

test "play reads either file from standard input, but not both" with scenarios {
  with_tool(() => {
    write_file("s", doubles)
    expect run_command("play s -", input: moves.encode(listing.parse(doubler))).exit_code == 0
    expect run_command("play - -", input: doubles) == CommandResult {
      exit_code: 2,
      stderr: "post: only one of SHEET and PROGRAM can be - (see --help)\n",
    }

    expect run_command("play x -")
      == CommandResult { exit_code: 2, stderr: "post: \"x\": no such file or folder\n" }
  })
}

// test/run.sh does the same with each challenge's own solution.
test "playing a challenge's sheet gives just what run gives" with scenarios {
  with_tool(() => {
    name = each(Challenge.all).name
    write_file("s", run_command("sheet {name}").stdout)
    save_program(overlapped)
    for options in ["", "--trace", "--limit 20"] {
      expect run_command("play s p {options}") == run_command("run {name} p {options}")
    }
  })
}

test "set fills in the answers and the express time, and setting again changes nothing"
    with scenarios {
  with_tool(() => {
    save_program(doubler)
    draft = "# Doubles\nbag: 1  2\t3 => 2 4 6\r\nexpress: 5\n\n"
      + "  task:  Post each letter doubled: #1 first.\nbag: -5\nbag: 2147483647 0\n"
    write_file("s", each(draft, "{doubles}"))
    expect run_command("set s p") == CommandResult {
      stdout: doubles,
      stderr: """
        bag 1: delivered in 20 ticks
        bag 2: delivered in 8 ticks
        bag 3: delivered in 14 ticks
        solved: 42 ticks

        """,
    }
  })
}

test "set may use the whole of the sheet's limit, and an answer may be empty" with scenarios {
  with_tool(() => {
    write_file("s", "task: Post nothing.\nlimit: 1\nbag:\nbag: 4 5 =>\n")
    expect run_command("set s -", input: [0x00, 0x05, 0, 0]) == CommandResult {
      stdout: "task: Post nothing.\nlimit: 1\nbag: =>\nbag: 4 5 =>\nexpress: 2\n",
      stderr: "bag 1: delivered in 1 tick\nbag 2: delivered in 1 tick\nsolved: 2 ticks\n",
    }
  })
}

test "set stops at a bag that isn't delivered, and prints no sheet" with scenarios {
  with_tool(() => {
    save_program(doubler)
    (bag, report) = each(
      ("3 =>", "on tick 6, one letter too many was posted (6)\nwrong: 14 ticks"),
      ("3 => 7", "on tick 6, letter 1 was 6 and should be 7\nwrong: 14 ticks"),
      ("3 => 6 6", "on tick 8, the bell rang with 1 of 2 posted\nwrong: 16 ticks"),
      ("", "on tick 2, move 1 takes a letter from an empty inbox\nfault: 10 ticks"),
      ("3 4", "still running after 13 ticks\ncut off: 21 ticks"),
    )

    expect run_command("set - p", input: "task: Double.\nlimit: 13\nbag: 1\nbag: {bag}\nbag: 2")
      == CommandResult { exit_code: 1, stderr: "bag 1: delivered in 8 ticks\nbag 2: {report}\n" }
  })
}

test "an open bag's 10,001st letter is one too many" with scenarios {
  with_tool(() => {
    save_program("7 -> outbox\n0 -> jump.go\nwait\nwait")
    expect run_command("set - p", input: "task: Post sevens.\nlimit: 200000000\nbag:\n")
      == CommandResult {
        exit_code: 1,
        stderr: "bag 1: on tick 40,001, one letter too many was posted (7)\nwrong: 40,001 ticks\n",
      }
  })
}

test "set checks the command line, then the sheet, and then the program" with scenarios {
  with_tool(() => {
    write_file("p", [0x7f, 0x05, 0, 0])
    expect run_command("set - -", input: doubles).stderr
      == "post: only one of SHEET and PROGRAM can be - (see --help)\n"
    expect run_command("set - p --limit 5", input: doubles).exit_code == 2
    expect run_command("set - {each("p", "missing")}", input: "bag: 1\ntask:")
      == CommandResult { exit_code: 2, stderr: "post: line 2: the task is empty\n" }
    expect run_command("set - p", input: "task: t\nbag: 1") == CommandResult {
      exit_code: 3,
      stderr: "refused: move 0: there's no desk 0x7f to send from\n",
    }
  })
}

test "set traces on standard error, just as play does on standard output" with scenarios {
  with_tool(() => {
    save_program(doubler)

    // This is long enough to fill the trace's buffer several times.
    draft = "task: Double.\nbag: 1 => 2\nbag:{" 3".repeat(100)}"
    traced = run_command("set - p --trace", input: draft)
    expect traced.stdout == run_command("set - p", input: draft).stdout
    expect run_command("play - p --trace", input: "{draft} =>{" 6".repeat(100)}")
      == CommandResult { stdout: traced.stderr }
  })
}

test "set reports just the same at a terminal" with scenarios {
  with_tool(() => {
    save_program(doubler)
    write_file("s", "task: Double.\nbag: 1 => 2\nbag: 3 4\n")
    command = "set s p {each("", "--trace", "--last 2")}"
    piped = run_command(command)
    process = start_command(command, has_terminal: true)
    expect process.wait_for_exit(1m) == 0
    expect process.terminal_output().lines() == "{piped.stderr}{piped.stdout}".lines()
  })
}

const forwarder = "1 -> jump.in\ninbox -> outbox\nunread -> jump.if\nwait\nwait\n0 -> bell"

const squarer =
  "inbox -> a\na -> mul.in\na -> mul.go\nwait\nwait\nwait\nwait\nmul.out -> outbox\n0 -> bell"

test "--last shows the end of a delivered bag's trace, and needs no --trace" with scenarios {
  with_tool(() => {
    save_program(forwarder)
    expect run_command("run forward p --mail '3 4 5' --last 5") == printed(0, [
      " tick  move  tube                        capsule  just landed",
      "   10     1  inbox -> outbox                   5  jump=1",
      "   11     2  unread -> jump.if                 0",
      "   12     3  0 -> bin                          0",
      "   13     4  0 -> bin                          0",
      "   14     5  0 -> bell                         0",
      "bag 1: delivered in 14 ticks",
      "solved: 14 ticks",
    ])
  })
}

test "--last shows each bag's end, with answers to work that began before it" with scenarios {
  with_tool(() => {
    save_program(squarer)
    sheet = "task: Post the letter doubled.\nbag: 2 => 4\nbag: 3 => 6\nbag: 0 => 0\n"
    expect run_command("play - p --last 2 --trace", input: sheet) == printed(1, [
      " tick  move  tube                        capsule  just landed",
      "    8     7  mul.out -> outbox                 4  mul.out=4",
      "    9     8  0 -> bell                         0",
      "bag 1: delivered in 9 ticks",
      " tick  move  tube                        capsule  just landed",
      "    7     6  0 -> bin                          0",
      "    8     7  mul.out -> outbox                 9  mul.out=9",
      "bag 2: on tick 8, letter 1 was 9 and should be 6",
      "wrong: 17 ticks",
    ])
  })
}

test "a tick that faults isn't one of the last lines" with scenarios {
  with_tool(() => {
    save_program("{"inbox -> outbox\n".repeat(4)}0 -> bell")
    expect run_command("run forward p --trace --last 2 --mail '7 8 9'") == printed(1, [
      " tick  move  tube                        capsule  just landed",
      "    2     1  inbox -> outbox                   8",
      "    3     2  inbox -> outbox                   9",
      "bag 1: on tick 4, move 3 takes a letter from an empty inbox",
      "fault: 4 ticks",
    ])
  })
}

test "--last shows all of a short trace, and just the heading for a fault on tick 1"
    with scenarios {
  with_tool(() => {
    save_program("inbox -> outbox\n0 -> bell")
    sheet = "task: Post the first letter, if there is one.\nbag: 6 => 6\nbag: =>\n"
    expect run_command("play - p --last 10", input: sheet) == printed(1, [
      " tick  move  tube                        capsule  just landed",
      "    1     0  inbox -> outbox                   6",
      "    2     1  0 -> bell                         0",
      "bag 1: delivered in 2 ticks",
      " tick  move  tube                        capsule  just landed",
      "bag 2: on tick 1, move 0 takes a letter from an empty inbox",
      "fault: 3 ticks",
    ])
  })
}

test "--last shows the ticks before a long run is cut off" with scenarios {
  with_tool(() => {
    save_program("1 -> add.in\n1 -> jump.go\nadd.out -> add.go\nwait")
    expect run_command("run ledger p --limit 1000000 --last 3") == printed(1, [
      " tick  move  tube                        capsule  just landed",
      "999998     1  1 -> jump.go                      1  add.out=333332  jump=1",
      "999999     2  add.out -> add.go            333332",
      "1000000     3  0 -> bin                          0",
      "bag 1: still running after 1,000,000 ticks",
      "cut off: 1,000,000 ticks",
    ])
  })
}

test "set shows the last lines on standard error, for answered and open bags" with scenarios {
  with_tool(() => {
    save_program(squarer)
    draft = "task: Post the letter squared.\nbag: 3 => 9\nbag: -4\n"
    expect run_command("set - p --last 2", input: draft) == CommandResult {
      stdout: "task: Post the letter squared.\nlimit: 100000\n"
        + "bag: 3 => 9\nbag: -4 => 16\nexpress: 18\n",
      stderr: """
         tick  move  tube                        capsule  just landed
            8     7  mul.out -> outbox                 9  mul.out=9
            9     8  0 -> bell                         0
        bag 1: delivered in 9 ticks
         tick  move  tube                        capsule  just landed
            8     7  mul.out -> outbox                16  mul.out=16
            9     8  0 -> bell                         0
        bag 2: delivered in 9 ticks
        solved: 18 ticks

        """,
    }
  })
}

test "--last takes just the numbers that --limit does" with scenarios {
  with_tool(() => {
    save_program(forwarder)
    write_file("s", "task: Forward.\nbag: 1 => 1")
    command = each("run forward p", "play s p", "set s p")
    for bad in ["0", "-1", "x", "1.5", "1,000", "''", "9223372036854775808", ""] {
      message = run_command("run forward p --limit {bad}").stderr.replace("--limit", "--last")
      expect message.contains("--last")
      expect run_command("{command} --last {bad}")
        == CommandResult { exit_code: 2, stderr: message }
    }

    for large in ["+500", "0500", "9223372036854775807"] {
      expect run_command("run forward p --limit {large}").exit_code == 0
      expect run_command("{command} --last {large}") == run_command("{command} --trace")
    }
  })
}

test "the help mentions --last" with scenarios {
  with_tool(() => {
    expect run_command("{each("run", "play", "set")} --help").stdout.contains("--last N")
  })
}

test "a sheet that has lost bags has lost its express time too" with scenarios {
  with_tool(() => {
    save_program(forwarder)
    whole = run_command("sheet forward").stdout
    expect run_command("play - p", input: whole).stdout
      .ends_with("solved: 432 ticks (the express time is 338)\n")
    expect run_command("play - p", input: whole.lines()[..5].join("\n")) == printed(0, [
      "bag 1: delivered in 14 ticks",
      "bag 2: delivered in 6 ticks",
      "bag 3: delivered in 402 ticks",
      "solved: 422 ticks",
    ])
  })
}

test "a bare CR ends a listing's line, even after a comment" with scenarios {
  with_tool(() => {
    expect run_command("assemble -", input: "# hi\r0 -> bell\r").stdout.bytes == [0, 5, 0, 0]
    expect run_command("assemble -", input: "# hi\rinbox -> outbox # one\r0 -> bell\r")
      == CommandResult { stdout: "\u{1}\u{3}\0\0\0\u{5}\0\0" }
    expect run_command("assemble -", input: "wait\r\nwait\n\r# note\rinbox -> outbx\n")
      == CommandResult {
        exit_code: 3,
        stderr: "post: line 5: there's no desk 'outbx' to send to\n",
      }
  })
}

test "a bare CR ends a sheet's line, even after a comment" with scenarios {
  with_tool(() => {
    save_program(forwarder)
    sheet = "task: t\nbag: 1 => 1\n# hard one\rbag: 2 => 3\n"
    expect run_command("play - p", input: sheet) == printed(1, [
      "bag 1: delivered in 6 ticks",
      "bag 2: on tick 2, letter 1 was 2 and should be 3",
      "wrong: 8 ticks",
    ])
  })
}

table LineEnding | text: Str {
  lf             | "\n"
  cr_lf          | "\r\n"
  cr             | "\r"
}

table LineKind | in_listing: Str  | on_sheet: Str {
  empty        | ""               | ""
  blank        | " \t"            | " \t"
  comment      | "# é"            | "# é"
  plain        | "wait"           | "bag: 1 => 1"
  other        | "7 -> a # seven" | "bag: 2 => 3"
  only_once    | "top:"           | "express: 12"
  bad          | "oops"           | "oops"
}

test "a listing or a sheet means the same with any mix of line endings" (
  body: List<(LineKind, LineEnding)>,
  last_ending: LineEnding?,
) with scenarios {
  with_tool(() => {
    save_program(forwarder)
    for command in ["assemble -", "play - p", "set - p"] {
      is_listing = command == "assemble -"
      var mixed = "", plain = ""
      for (kind, ending) in body {
        line = if is_listing { kind.in_listing } else { kind.on_sheet }

        // An LF right after a CR is the rest of that ending, and makes no line of its own.
        if not (mixed.ends_with("\r") and kind == :empty and ending == :lf) {
          plain.add("{line}\n")
        }

        mixed.add("{line}{ending.text}")
      }

      last_line = if is_listing { "0 -> bell" } else { "task: t" }
      expect run_command(command, input: "{mixed}{last_line}{last_ending?.text else ""}")
        == run_command(command, input: "{plain}{last_line}\n")
    }
  })
}

test "a task with a control character is a bad line, in set and in play" with scenarios {
  with_tool(() => {
    save_program(forwarder)
    write_file("empty", "")
    (command, sheet, line) = each(
      ("set - p", "task: a\u{1b}[2Jb\nbag: 1\n", 1),
      ("set - p", "bag: 1\rtask: a\u{1b}[2Jb\nlimit: 0\n", 2),
      ("play - empty", "bag: 1 => 1\r\n\r\ntask: a\u{9b}2Jb\r\n", 3),
    )

    expect run_command(command, input: sheet) == CommandResult {
      exit_code: 2,
      stderr: "post: line {line}: the task holds a control character other than a tab\n",
    }
  })
}

test "a task may hold tabs and accents, and a comment may hold control characters" with scenarios {
  with_tool(() => {
    save_program(forwarder)
    task = "task: Post\tevery letter, même Û."
    draft = "# \u{1b}[1mMine\rexpress: 5\r{task}\r\r\nbag: 3 0 -4\rbag: 7 => 7\r"
    expect run_command("set - p", input: draft) == CommandResult {
      stdout: "{task}\nlimit: 100000\nbag: 3 0 -4 => 3 0 -4\nbag: 7 => 7\nexpress: 20\n",
      stderr: "bag 1: delivered in 14 ticks\nbag 2: delivered in 6 ticks\nsolved: 20 ticks\n",
    }
  })
}

type ControlCode = u8 where it <= 0x1f or 0x7f <= it <= 0x9f

test "no control character but a tab or LF is printed, wherever a sheet has one" (code: ControlCode)
    with scenarios {
  with_tool(() => {
    save_program(forwarder)
    sheet = "#c\ntask: tt\nlimit:9\nbag:1=>1\nexpress:6"
    for at in 0..=sheet.size {
      write_file("s", "{sheet[..at]}{Char(code)}{sheet[at..]}")
      for command in ["play s p", "set s p"] {
        output = run_command(command)
        for char in "{output.stdout}{output.stderr}".chars {
          expect char is '\t' | '\n' | ' '..='~' or Int(char) >= 0xa0
        }
      }
    }
  })
}
