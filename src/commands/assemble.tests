// `assemble`, which turns a listing into bytes.
import server/scenarios { CommandResult, run_command }
import ../main { with_tool }

test "assemble prints bytes, or else only the mistake" with scenarios {
  with_tool(() => {
    expect run_command("assemble -", input: "258 -> add.go\n").stdout.bytes == [0x00, 0x11, 1, 2]
    expect run_command("assemble -", input: "wait\n1 -> attic\n") == CommandResult {
      exit_code: 3,
      stderr: "post: line 2: there's no desk 'attic' to send to\n",
    }
  })
}

test "assemble gives each label its move's number" with scenarios {
  with_tool(() => {
    text = "end -> jump.go\nagain: wait\nagain->a\nend:\n258 -> bell\n"
    assembled = run_command("assemble -", input: text)
    expect assembled.exit_code == 0
    expect assembled.stdout.bytes == [0, 0x61, 0, 3, 0, 0x04, 0, 0, 0, 0x0a, 0, 1, 0, 0x05, 1, 2]
  })
}

test "assemble makes no empty program, and names a bad line first" with scenarios {
  with_tool(() => {
    expect run_command("assemble -", input: each("", "# To do.\n\nstart:\n"))
      == CommandResult { exit_code: 3, stderr: "post: the listing has no moves\n" }
    expect run_command("assemble -", input: "start:\nstart:\n")
      == CommandResult { exit_code: 3, stderr: "post: line 2: there's already a label 'start'\n" }
  })
}

test "a bare CR ends a listing's line, even after a comment" with scenarios {
  with_tool(() => {
    expect run_command("assemble -", input: "# hi\r0 -> bell\r").stdout.bytes == [0, 5, 0, 0]
    expect run_command("assemble -", input: "# hi\rinbox -> outbox # one\r0 -> bell\r")
      == CommandResult { stdout: "\u{1}\u{3}\0\0\0\u{5}\0\0" }
    expect run_command("assemble -", input: "wait\r\nwait\n\r# note\rinbox -> outbx\n")
      == CommandResult {
        exit_code: 3,
        stderr: "post: line 5: there's no desk 'outbx' to send to\n",
      }
  })
}
