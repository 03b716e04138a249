// `set`, which finishes a sheet from the setter's own program.
import server/scenarios { CommandResult, run_command, start_command, write_file }
import ../main { save_program, with_tool }
import ../samples { doubler, doubles }

test "set fills in the answers and the express time, and setting again changes nothing"
    with scenarios {
  with_tool(() => {
    save_program(doubler)
    draft = "# Doubles\nbag: 1  2\t3 => 2 4 6\r\nexpress: 5\n\n"
      + "  task:  Post each letter doubled: #1 first.\nbag: -5\nbag: 2147483647 0\n"
    write_file("s", each(draft, "{doubles}"))
    expect run_command("set s p") == CommandResult {
      stdout: doubles,
      stderr: """
        bag 1: delivered in 20 ticks
        bag 2: delivered in 8 ticks
        bag 3: delivered in 14 ticks
        solved: 42 ticks

        """,
    }
  })
}

test "set may use the whole of the sheet's limit, and an answer may be empty" with scenarios {
  with_tool(() => {
    write_file("s", "task: Post nothing.\nlimit: 1\nbag:\nbag: 4 5 =>\n")
    expect run_command("set s -", input: [0x00, 0x05, 0, 0]) == CommandResult {
      stdout: "task: Post nothing.\nlimit: 1\nbag: =>\nbag: 4 5 =>\nexpress: 2\n",
      stderr: "bag 1: delivered in 1 tick\nbag 2: delivered in 1 tick\nsolved: 2 ticks\n",
    }
  })
}

test "set stops at a bag that isn't delivered, and prints no sheet" with scenarios {
  with_tool(() => {
    save_program(doubler)
    (bag, report) = each(
      ("3 =>", "on tick 6, one letter too many was posted (6)\nwrong: 14 ticks"),
      ("3 => 7", "on tick 6, letter 1 was 6 and should be 7\nwrong: 14 ticks"),
      ("3 => 6 6", "on tick 8, the bell rang with 1 of 2 posted\nwrong: 16 ticks"),
      ("", "on tick 2, move 1 takes a letter from an empty inbox\nfault: 10 ticks"),
      ("3 4", "still running after 13 ticks\ncut off: 21 ticks"),
    )

    expect run_command("set - p", input: "task: Double.\nlimit: 13\nbag: 1\nbag: {bag}\nbag: 2")
      == CommandResult { exit_code: 1, stderr: "bag 1: delivered in 8 ticks\nbag 2: {report}\n" }
  })
}

test "an open bag's 10,001st letter is one too many" with scenarios {
  with_tool(() => {
    save_program("7 -> outbox\n0 -> jump.go\nwait\nwait")
    expect run_command("set - p", input: "task: Post sevens.\nlimit: 200000000\nbag:\n")
      == CommandResult {
        exit_code: 1,
        stderr: "bag 1: on tick 40,001, one letter too many was posted (7)\nwrong: 40,001 ticks\n",
      }
  })
}

test "set checks the command line, then the sheet, and then the program" with scenarios {
  with_tool(() => {
    write_file("p", [0x7f, 0x05, 0, 0])
    expect run_command("set - -", input: doubles) == CommandResult {
      exit_code: 2,
      stderr: "post: only one of SHEET and PROGRAM can be - (see --help)\n",
    }

    expect run_command("set - p --limit 5", input: doubles).exit_code == 2
    expect run_command("set - {each("p", "missing")}", input: "bag: 1\ntask:")
      == CommandResult { exit_code: 2, stderr: "post: line 2: the task is empty\n" }
    expect run_command("set - p", input: "task: t\nbag: 1") == CommandResult {
      exit_code: 3,
      stderr: "refused: move 0: there's no desk 0x7f to send from\n",
    }
  })
}

test "set reports just the same at a terminal" with scenarios {
  with_tool(() => {
    save_program(doubler)
    write_file("s", "task: Double.\nbag: 1 => 2\nbag: 3 4\n")
    command = "set s p {each("", "--trace", "--last 2")}"
    piped = run_command(command)
    process = start_command(command, has_terminal: true)
    expect process.wait_for_exit(1m) == 0
    expect process.terminal_output().lines() == "{piped.stderr}{piped.stdout}".lines()
  })
}
