import ./listing
import ./model

// A move of any kind mostly faults at once, so these programs are made of likely ones.
table Step | text: Str {
  forward  | "inbox -> outbox"
  add      | "unread -> add.go"
  post_sum | "add.out -> outbox"
  skip     | "inbox -> add.in"
  repeat   | "unread -> jump.if"
  wait     | "wait"
}

fn assembled(steps: [Step]) -> List<u8> {
  moves.encode(listing.parse("{steps.map(step => step.text).join("\n")}\n0 -> bell"))
}

fn reported(bytes: [u8], sheet: Sheet, express: ExpressTime?) -> (Verdict, List<u8>) {
  var report = List<u8>()
  plan = Plan { bags: sheet.bags, express, limit: sheet.limit, trace: :off }
  verdict = play(bytes, plan, piece => report.extend(text_of(piece)))
  (verdict, report)
}

fn text_of(piece: Piece) -> Text {
  if piece is :text(bytes) { bytes.utf8_lossy() } else { "" }
}

test "a sheet is set as the model says, earns express from its program, and is set the same again" (
  steps: List<Step>,
  first: judge.Mail,
  others: List<judge.Mail>,
) {
  bytes = assembled(steps)
  (limit, all_mail) = (60, [first] + others)
  runs = all_mail.map(mail => model.run(bytes, mail, limit))
  expected = Sheet {
    task: "t",
    limit,
    express: ExpressTime.of(runs.sum(run => run.steps.size)),
    bags: List.filled_by(runs.size, at => {
      Bag { mail: all_mail[at], expected: runs[at].posted.map(letter => i32(letter)) }
    }),
  }

  var report = List<u8>()
  draft = Draft { task: "t", limit, express: 1, bags: all_mail.map(mail => DraftBag { mail }) }
  (verdict, finished) = set(bytes, draft, :off, piece => report.extend(text_of(piece)))
  expect (verdict, report) == reported(bytes, expected, none)
  expect finished == if runs.all(run => run.stop == :bell) { some(expected) } else { none }

  sheet = finished else return
  text = sheets.written(sheet)
  (earned, played) = reported(bytes, sheets.parse(text), sheets.parse(text).express)
  expect earned == :express
  expect set(bytes, sheets.parse_draft(text), :off, _ => {}) == (verdict, finished)

  time = sheet.express else panic("a finished sheet has an express time")
  expect played.ends_with(
    "express: {judge.ticks_text(time)} (the express time is {time.with_commas()})\n"
  )
}

// Sets the bags with their answers and without, and plays them.
fn compare_tail_with_full(bytes: [u8], bags: [Bag], limit: Limit, count: tracing.LineCount) {
  var full = "", tail = ""
  answered = bags.map(bag => DraftBag { mail: bag.mail, answer: bag.expected })
  for given in [answered, bags.map(bag => DraftBag { mail: bag.mail })] {
    draft = Draft { task: "t", limit, express: none, bags: given }
    untraced = set(bytes, draft, :off, _ => {})
    expect set(bytes, draft, :full, piece => full.add(text_of(piece))) == untraced
    expect set(bytes, draft, :tail(count), piece => tail.add(text_of(piece))) == untraced
  }

  plan = Plan { bags, express: 10, limit, trace: :full }
  expect play(bytes, plan, piece => full.add(text_of(piece)))
    == play(bytes, Plan { ..plan, trace: :tail(count) }, piece => tail.add(text_of(piece)))
  expect tail == model.keep_last(full, count)
}

test "a tail is the end of the full trace, and changes nothing else" (
  steps: List<Step>,
  first: Bag,
  others: List<Bag>,
  count: tracing.LineCount,
) {
  compare_tail_with_full(assembled(steps), [first] + others, 60, count)
}

test "a tail of any length is right for each way that a bag can end" {
  (ending, report) = each(
    ("add.out -> outbox\n0 -> bell", "delivered"),
    ("8 -> outbox", "should be 7"),
    ("7 -> outbox\n7 -> outbox", "too many"),
    ("0 -> bell", "the bell rang"),
    ("wait", "no move"),
    ("inbox -> bin", "empty inbox"),
    ("256 -> fetch.go", "pigeonhole 256"),
    ("2 -> jump.go\nwait\nwait", "still running"),
  )

  program = listing.parse("inbox -> add.go\nwait\n{ending}")
  (bag, limit) = (Bag { mail: [7], expected: [7] }, 10)
  expect "{judge.run(program, bag.mail, bag.expected, limit)}".contains(report)
  for count in 1..=limit + 1 {
    compare_tail_with_full(moves.encode(program), [bag, bag], limit, count)
  }
}
