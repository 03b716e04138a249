// `play`, which judges a program on a sheet.
import server/scenarios { CommandResult, run_command, write_file }
import ../challenges { Challenge }
import ../listing
import ../main { printed, save_program, with_tool }
import ../moves
import ../samples { doubler, doubles, forwarder, overlapped }

test "play judges a program on a sheet, and ranks it if there's an express time" with scenarios {
  with_tool(() => {
    save_program(doubler)
    (line, verdict) = each(
      ("express: 42", "express: 42 ticks (the express time is 42)"),
      ("express: 41", "solved: 42 ticks (the express time is 41)"),
      ("", "solved: 42 ticks"),
      (
        "express: 9223372036854775807",
        "express: 42 ticks (the express time is 9,223,372,036,854,775,807)",
      ),
    )

    write_file("s", doubles.replace("express: 42", line))
    expect run_command("play s p") == printed(0, [
      "bag 1: delivered in 20 ticks",
      "bag 2: delivered in 8 ticks",
      "bag 3: delivered in 14 ticks",
      verdict,
    ])
  })
}

test "play cuts off each bag at the sheet's limit, or the one given" with scenarios {
  with_tool(() => {
    save_program("wait\n{doubler}")
    sheet = "task: Double.\nlimit: 20\nexpress: 42\n"
      + "bag: -5 => -10\nbag: 2147483647 0 => -2 0\nbag: 1 2 3 => 2 4 6\n"
    expect run_command("play - p", input: sheet) == printed(1, [
      "bag 1: delivered in 9 ticks",
      "bag 2: delivered in 15 ticks",
      "bag 3: still running after 20 ticks",
      "cut off: 44 ticks",
    ])

    expect run_command("play - p --limit 21", input: sheet).stdout
      .ends_with("solved: 45 ticks (the express time is 42)\n")
    expect run_command("play - p --limit 8", input: sheet)
      == printed(1, ["bag 1: still running after 8 ticks", "cut off: 8 ticks"])
  })
}

test "play stops at a bag that faults, which --limit lets it reach" with scenarios {
  with_tool(() => {
    write_file("s", "\u{feff}task: File a 9, and post it.\nlimit: 2\nbag: 255=>9\nbag: 256=>9")
    program = listing.parse("""
      inbox -> a
      a -> file.in
      9 -> file.go
      a -> fetch.go
      wait
      wait
      wait
      fetch.out -> outbox
      0 -> bell
      """)
    expect run_command("play s - --limit 9", input: moves.encode(program)) == printed(1, [
      "bag 1: delivered in 9 ticks",
      "bag 2: on tick 3, move 2 needs pigeonhole 256, which doesn't exist",
      "fault: 12 ticks",
    ])
  })
}

test "play checks the whole sheet before the program" with scenarios {
  with_tool(() => {
    write_file("p", [0x7f, 0x05, 0, 0])
    write_file(
      "s",
      "task: Post each letter doubled.\n# Not set yet.\nbag: 1 => 2\nbag: 3\nlimit: 0\n",
    )
    expect run_command("play s {each("p", "missing")}") == CommandResult {
      exit_code: 2,
      stderr: "post: line 4: this bag has no answer yet, so the sheet has to be set first\n",
    }

    expect run_command("play - p", input: "task: t")
      == CommandResult { exit_code: 2, stderr: "post: the sheet has no bag\n" }
    expect run_command("play - p --limit 5", input: "{doubles}limit: 5").exit_code == 2
    expect run_command("play - p", input: doubles)
      == printed(3, ["refused: move 0: there's no desk 0x7f to send from"])
  })
}

test "play reads either file from standard input, but not both" with scenarios {
  with_tool(() => {
    write_file("s", doubles)
    expect run_command("play s -", input: moves.encode(listing.parse(doubler))).exit_code == 0
    expect run_command("play - -", input: doubles) == CommandResult {
      exit_code: 2,
      stderr: "post: only one of SHEET and PROGRAM can be - (see --help)\n",
    }

    expect run_command("play x -")
      == CommandResult { exit_code: 2, stderr: "post: \"x\": no such file or folder\n" }
  })
}

// test/solutions.sh does the same with each challenge's own solution.
test "playing a challenge's sheet gives just what run gives" with scenarios {
  with_tool(() => {
    name = each(Challenge.all).name
    write_file("s", run_command("sheet {name}").stdout)
    save_program(overlapped)
    for options in ["", "--trace", "--limit 20"] {
      expect run_command("play s p {options}") == run_command("run {name} p {options}")
    }
  })
}

test "a sheet that has lost bags has lost its express time too" with scenarios {
  with_tool(() => {
    save_program(forwarder)
    whole = run_command("sheet forward").stdout
    expect run_command("play - p", input: whole).stdout
      .ends_with("solved: 432 ticks (the express time is 338)\n")
    expect run_command("play - p", input: whole.lines()[..5].join("\n")) == printed(0, [
      "bag 1: delivered in 14 ticks",
      "bag 2: delivered in 6 ticks",
      "bag 3: delivered in 402 ticks",
      "solved: 422 ticks",
    ])
  })
}
