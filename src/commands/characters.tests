// Line endings and control characters, in the commands that read a listing or a sheet.
import server/scenarios { CommandResult, run_command, write_file }
import ../main { printed, save_program, with_tool }
import ../samples { forwarder }

test "a bare CR ends a sheet's line, even after a comment" with scenarios {
  with_tool(() => {
    save_program(forwarder)
    sheet = "task: t\nbag: 1 => 1\n# hard one\rbag: 2 => 3\n"
    expect run_command("play - p", input: sheet) == printed(1, [
      "bag 1: delivered in 6 ticks",
      "bag 2: on tick 2, letter 1 was 2 and should be 3",
      "wrong: 8 ticks",
    ])
  })
}

table LineEnding | text: Str {
  lf             | "\n"
  cr_lf          | "\r\n"
  cr             | "\r"
}

table LineKind | in_listing: Str  | on_sheet: Str {
  empty        | ""               | ""
  blank        | " \t"            | " \t"
  comment      | "# é"            | "# é"
  plain        | "wait"           | "bag: 1 => 1"
  other        | "7 -> a # seven" | "bag: 2 => 3"
  only_once    | "top:"           | "express: 12"
  bad          | "oops"           | "oops"
}

test "a listing or a sheet means the same with any mix of line endings" (
  body: List<(LineKind, LineEnding)>,
  last_ending: LineEnding?,
) with scenarios {
  with_tool(() => {
    save_program(forwarder)
    for command in ["assemble -", "play - p", "set - p"] {
      is_listing = command == "assemble -"
      var mixed = "", plain = ""
      for (kind, ending) in body {
        line = if is_listing { kind.in_listing } else { kind.on_sheet }

        // An LF right after a CR is the rest of that ending, and makes no line of its own.
        if not (mixed.ends_with("\r") and kind == :empty and ending == :lf) {
          plain.add("{line}\n")
        }

        mixed.add("{line}{ending.text}")
      }

      last_line = if is_listing { "0 -> bell" } else { "task: t" }
      expect run_command(command, input: "{mixed}{last_line}{last_ending?.text else ""}")
        == run_command(command, input: "{plain}{last_line}\n")
    }
  })
}

test "a task with a control character is a bad line, in set and in play" with scenarios {
  with_tool(() => {
    save_program(forwarder)
    write_file("empty", "")
    (command, sheet, line) = each(
      ("set - p", "task: a\u{1b}[2Jb\nbag: 1\n", 1),
      ("set - p", "bag: 1\rtask: a\u{1b}[2Jb\nlimit: 0\n", 2),
      ("play - empty", "bag: 1 => 1\r\n\r\ntask: a\u{9b}2Jb\r\n", 3),
    )

    expect run_command(command, input: sheet) == CommandResult {
      exit_code: 2,
      stderr: "post: line {line}: the task holds a control character other than a tab\n",
    }
  })
}

test "a task may hold tabs and accents, and a comment may hold control characters" with scenarios {
  with_tool(() => {
    save_program(forwarder)
    task = "task: Post\tevery letter, même Û."
    draft = "# \u{1b}[1mMine\rexpress: 5\r{task}\r\r\nbag: 3 0 -4\rbag: 7 => 7\r"
    expect run_command("set - p", input: draft) == CommandResult {
      stdout: "{task}\nlimit: 100000\nbag: 3 0 -4 => 3 0 -4\nbag: 7 => 7\nexpress: 20\n",
      stderr: "bag 1: delivered in 14 ticks\nbag 2: delivered in 6 ticks\nsolved: 20 ticks\n",
    }
  })
}

type ControlCode = u8 where it <= 0x1f or 0x7f <= it <= 0x9f

test "no control character but a tab or LF is printed, wherever a sheet has one" (code: ControlCode)
    with scenarios {
  with_tool(() => {
    save_program(forwarder)
    sheet = "#c\ntask: tt\nlimit:9\nbag:1=>1\nexpress:6"
    for at in 0..=sheet.size {
      write_file("s", "{sheet[..at]}{Char(code)}{sheet[at..]}")
      for command in ["play s p", "set s p"] {
        output = run_command(command)
        for char in "{output.stdout}{output.stderr}".chars {
          expect char is '\t' | '\n' | ' '..='~' or Int(char) >= 0xa0
        }
      }
    }
  })
}
