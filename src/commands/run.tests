// `run`, which judges a program on a built-in challenge.
import server/scenarios { CommandResult, run_command, write_file }
import ../main { printed, save_program, with_tool }
import ../samples { forwarder, overlapped, patient }

test "the patient solution solves postage, and the overlapped one is express" with scenarios {
  with_tool(() => {
    save_program(patient)
    expect run_command("run postage p") == printed(0, [
      "bag 1: delivered in 39 ticks",
      "bag 2: delivered in 51 ticks",
      "bag 3: delivered in 1,203 ticks",
      "solved: 1,293 ticks (the express time is 541)",
    ])

    save_program(overlapped)
    expect run_command("run postage p") == printed(0, [
      "bag 1: delivered in 17 ticks",
      "bag 2: delivered in 22 ticks",
      "bag 3: delivered in 502 ticks",
      "express: 541 ticks (the express time is 541)",
    ])
  })
}

test "a program that only knows the example is wrong" with scenarios {
  with_tool(() => {
    save_program("9 -> outbox\n0 -> bell")
    expect run_command("run heaviest p") == printed(1, [
      "bag 1: delivered in 2 ticks",
      "bag 2: on tick 1, letter 1 was 9 and should be 7",
      "wrong: 3 ticks",
    ])
  })
}

test "running past the last move is a fault" with scenarios {
  with_tool(() => {
    save_program("wait")
    expect run_command("run forward p") == printed(1, [
      "bag 1: on tick 2, there's no move 1, and the bell hasn't rung",
      "fault: 2 ticks",
    ])
  })
}

test "a program that never finishes is cut off at the challenge's limit, or the one given"
    with scenarios {
  with_tool(() => {
    save_program("0 -> jump.go\nwait\nwait")
    expect run_command("run forward p")
      == printed(1, ["bag 1: still running after 100,000 ticks", "cut off: 100,000 ticks"])
    expect run_command("run forward p --limit 7")
      == printed(1, ["bag 1: still running after 7 ticks", "cut off: 7 ticks"])
  })
}

test "a missing desk is refused even in a move that would never be made" with scenarios {
  with_tool(() => {
    write_file("p", [0x00, 0x05, 0, 0, 0x00, 0x77, 0, 0])
    expect run_command("run forward p")
      == printed(3, ["refused: move 1: there's no desk 0x77 to send to"])
  })
}

test "a refusal names the first bad move, and has no trace" with scenarios {
  with_tool(() => {
    write_file("p", [0x00, 0x05, 0, 0, 0x00, 0x12, 0, 0, 0x01, 0x03, 0, 1, 0x00])
    expect run_command("run forward p --trace")
      == printed(3, ["refused: move 1: there's no desk 0x12 to send to"])
  })
}

test "a player's own mail is judged, but isn't raced" with scenarios {
  with_tool(() => {
    save_program(overlapped)
    expect run_command("run postage p --mail '-1 2 3 4 5 2147483647'")
      == printed(0, ["bag 1: delivered in 17 ticks", "solved: 17 ticks"])
    expect run_command("run forward p --mail 8") == printed(1, [
      "bag 1: on tick 2, move 1 takes a letter from an empty inbox",
      "fault: 2 ticks",
    ])
  })
}

test "mail that the challenge doesn't allow isn't run" with scenarios {
  with_tool(() => {
    expect run_command("run returns - --mail ''") == CommandResult {
      exit_code: 2,
      stderr: "post: the mail for returns has to be from 1 to 255 letters (see --help)\n",
    }

    expect run_command("run postage - --mail '1 2 3 4'") == CommandResult {
      exit_code: 2,
      stderr: "post: the mail for postage has to be three pairs of letters or more (see --help)\n",
    }

    expect run_command("run forward - --mail {each("1,2", "2147483648")}") == CommandResult {
      exit_code: 2,
      stderr: "post: --mail takes 32-bit numbers, with spaces between them (see --help)\n",
    }
  })
}

test "a program that waits out each jump solves forward, but isn't express" with scenarios {
  with_tool(() => {
    save_program(forwarder)
    expect run_command("run forward p") == printed(0, [
      "bag 1: delivered in 14 ticks",
      "bag 2: delivered in 6 ticks",
      "bag 3: delivered in 402 ticks",
      "bag 4: delivered in 10 ticks",
      "solved: 432 ticks (the express time is 338)",
    ])
  })
}
