// These tests run the real main on a simulated machine. This file has those that are about every
// command, and the helpers for the rest, which are in commands/.
import server/scenarios { CommandResult, run_command, start_command, write_file }
import ./samples { doubles, patient }

pub fn with_tool(scene: fn()) { scenarios.run(main, autostart: false, scene) }

// Saves a listing's bytes in the file p.
pub fn save_program(text: [u8]) {
  write_file("p", moves.encode(listing.parse(text.utf8_lossy())))
}

pub fn printed(exit_code: Int, lines: [Str]) -> CommandResult {
  CommandResult { exit_code, stdout: lines.join("\n") + "\n" }
}

test "trouble with the command line or a file exits with 2" with scenarios {
  with_tool(() => {
    expect run_command("run forward x")
      == CommandResult { exit_code: 2, stderr: "post: \"x\": no such file or folder\n" }
    expect run_command("run juggling -").exit_code == 2
    expect run_command("run forward - --limit 0").exit_code == 2
    expect run_command("--help").stdout.contains("usage")
  })
}

test "a reader that goes away ends the tool with 141" with scenarios {
  with_tool(() => {
    save_program(patient)
    process = start_command("run postage p")
    process.close_output()
    expect process.wait_for_exit(1m) == 141
  })
}

test "an empty program is refused" with scenarios {
  with_tool(() => {
    write_file("s", doubles)
    options = each("", "--trace", "--last 2")
    refusal = "refused: the program has no moves"
    expect run_command("run forward - {options}") == printed(3, [refusal])
    expect run_command("play s - {options}") == printed(3, [refusal])
    expect run_command("set s - {options}") == CommandResult { exit_code: 3, stderr: "{refusal}\n" }
  })
}
