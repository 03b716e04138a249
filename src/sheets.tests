import ./complaints

pub fn written(sheet: Sheet) -> List<u8> {
  var bytes = List<u8>()
  write(sheet, piece => bytes.extend(piece))
  bytes
}

test "a sheet is written with single spaces, and none at the end of a line" {
  bags: List<Bag> = [
    Bag { mail: [1000, -2], expected: [3, 4] },
    Bag { mail: [5], expected: [] },
    Bag { mail: [], expected: [6] },
    Bag { mail: [], expected: [] },
  ]

  expect written(Sheet { task: "Do  it.", limit: 2000, express: 1234, bags }).utf8_lossy() == """
    task: Do  it.
    limit: 2000
    bag: 1000 -2 => 3 4
    bag: 5 =>
    bag: => 6
    bag: =>
    express: 1234

    """
}

fn complaint(bytes: [u8]) -> Text { complaints.of(() => parse(bytes)) }

test "lines come in any order, among comments, blanks and all three line endings" {
  text = "\u{feff}# A sheet\r\n\tbag:\t+1  -02\t3=>4 \r\n \t\n  # bag: x\rexpress:7\n"
    + " task: \tSay: #1  => é. \nlimit: +020\t\nbag: =>"
  expect parse(text) == Sheet {
    task: "Say: #1  => é.",
    limit: 20,
    express: 7,
    bags: [Bag { mail: [1, -2, 3], expected: [4] }, Bag { mail: [], expected: [] }],
  }
}

test "the limit is 100000 if it's left out, and there needn't be an express time" {
  sheet = parse("task: t\nbag: 1 => 1\n")
  expect sheet.limit == 100_000 and sheet.express is none
}

test "numbers reach as far as they do on the command line" {
  most = "9223372036854775807"
  sheet = parse("task: t\nlimit: {most}\nexpress: {most}\nbag: -2147483648 => 2147483647")
  expect sheet.limit == Int.max_value() and sheet.express == Int.max_value()
  expect sheet.bags == [Bag { mail: [i32.min_value()], expected: [i32.max_value()] }]
}

test complaint {
  ""                              => "the sheet has no task and no bag"
  "task: t\n# bag: =>"            => "the sheet has no bag"
  "limit: 5\nbag: =>"             => "the sheet has no task"
  "task: \t"                      => "line 1: the task is empty"
  "task: t\ntask: t"              => "line 2: 'task' was given already"
  "limit: 5\n\nlimit: 5"          => "line 3: 'limit' was given already"
  "express: 5\r\n#\r\nexpress: 5" => "line 3: 'express' was given already"
  "bag: 1\nlimit: 0"              => "line 1: this bag has no answer yet, so the sheet has to be set first"
  "bag:"                          => "line 1: this bag has no answer yet, so the sheet has to be set first"
  "bag: 1 => 2 => 3"              => "line 1: '=>' isn't a 32-bit number"
  "task: \rt"                     => "line 1: the task is empty"
  "bag: => 1\r2"                  => "line 2: expected task:, limit:, express: or bag:"
  "bag: 1 = > 2"                  => "line 1: '=' isn't a 32-bit number"
}

test "any other kind of line is a mistake" {
  line = each("task", "Task: t", "task : t", "mail: 1", ": t", "1 => 1", "\u{c}", "\u{feff}task: t")
  expect parse("bag: =>\n{line}\n") fails :bad_line(2, :unknown_line)
}

test "a limit or an express time is one whole number, and at least 1" {
  name = each("limit", "express")
  value = each("", "0", "-1", "1,000", "1_000", "1 2", "1.0", "5 # five", "9223372036854775808")
  expect complaint("{name}: {value}")
    == "line 1: '{name}' has to be an integer from 1 to 9223372036854775807"
}

test "a letter is a 32-bit number" {
  word = each("x", "1,2", "2147483648", "-2147483649", "-", "#", "1\u{c}2", "1\u{a0}2")
  line = each("bag: 1 {word} => 1", "bag: 1 => {word} 1")
  expect complaint(line) == "line 1: '{word}' isn't a 32-bit number"
}

test "each side of a bag has up to 10,000 numbers" {
  full = " 7".repeat(10_000)
  sevens = List.filled(10_000, i32(7))
  expect parse("task: t\nbag:{full} =>{full}").bags == [Bag { mail: sevens, expected: sevens }]
  expect complaint(each("bag:{full} 7 =>", "bag: =>{full} 7"))
    == "line 1: a side of a bag has at most 10,000 numbers"
}

test "a draft may have open bags, which differ from those with empty answers" {
  expect parse_draft("task: t\nbag: 1 2\nbag: 1 2 =>\nbag:\nbag: =>").bags == [
    DraftBag { mail: [1, 2], answer: none },
    DraftBag { mail: [1, 2], answer: some([]) },
    DraftBag { mail: [], answer: none },
    DraftBag { mail: [], answer: some([]) },
  ]

  expect parse_draft("bag: 1\nlimit: 0") fails :bad_line(2, :not_ticks(_))
  expect parse_draft("bag:{" 7".repeat(10_001)}") fails :bad_line(1, :too_many_letters)
}

test "a line that isn't UTF-8 is bad, but doesn't hide an earlier mistake" {
  expect complaint(concat(["task: t\n# ", [u8(0xff)]])) == "line 2: this isn't UTF-8"
  expect complaint(concat(["task:\n# ", [u8(0xff)]])) == "line 1: the task is empty"
}

test "a sheet reads back as it was written" (sheet: Sheet) {
  // These are the tasks that a line can hold.
  task = sheet.task.trim_chars(ascii_set(" \t"))
  if task.is_empty() { return }
  bytes = written(Sheet { ..sheet, task })
  expect parse(bytes) == Sheet { ..sheet, task }

  bags = sheet.bags.map(bag => DraftBag { mail: bag.mail, answer: bag.expected })
  expect parse_draft(bytes) == Draft { task, limit: sheet.limit, express: sheet.express, bags }
}

// So a program that earns `express` on what's left would earn it on the whole.
test "wherever a sheet is cut short, an express time that's left is no easier to meet" (
  limit: Limit,
  express: ExpressTime,
  first: Bag,
  others: List<Bag>,
) {
  whole = Sheet { task: "express: 99999999", limit, express, bags: [first] + others }
  bytes = written(whole)
  for size in 0..=bytes.size {
    left = parse(bytes[..size]) catch _ { continue }
    time = left.express else continue
    expect left.bags == whole.bags and left.limit == whole.limit and time <= express
  }
}

test "a task with odd characters at its ends is kept as written" {
  task = each("#", "\u{2028}t\u{202e}", "\u{a0}", "\u{feff}")
  sheet = parse("bag: =>\ntask: {task} \n")
  expect sheet.task == task
  expect parse(written(sheet)) == sheet
}

test "a task is bad just if it holds a control character other than a tab, even at its ends" {
  for code in 0..=255 {
    char = Char(u8(code))
    if char is '\n' | '\r' { continue }

    if (code < 32 and code != 9) or 127 <= code < 160 {
      for task in ["{char}", "{char}t", "t{char}", "t{char}t"] {
        expect parse("bag: =>\ntask: {task}") fails :bad_line(2, :control_in_task)
      }
    } else {
      expect parse("bag: =>\ntask: t{char}t").task == "t{char}t"
    }
  }
}

test "a CR ends a task, so a sheet's lines are written with LF alone" {
  sheet = parse("task: {each("t\r", "t\r\r\n", "t \r \n")}bag: =>\r\n")
  expect written(sheet).utf8_lossy() == "task: t\nlimit: 100000\nbag: =>\n"
}

test "each challenge's sheet reads back as it was written" {
  sheet = of(each(Challenge.all))
  expect parse(written(sheet)) == sheet
}
