import ./model
import ./reports { text_of }
import ./samples { Step, assembled }

fn reported(bytes: [u8], sheet: Sheet, express: ExpressTime?) -> (Verdict, List<u8>) {
  var report = List<u8>()
  plan = Plan { bags: sheet.bags, express, limit: sheet.limit, trace: :off }
  verdict = playing.play(bytes, plan, piece => report.extend(text_of(piece)))
  (verdict, report)
}

test "a sheet is set as the model says, earns express from its program, and is set the same again" (
  steps: List<Step>,
  first: judge.Mail,
  others: List<judge.Mail>,
) {
  bytes = assembled(steps)
  (limit, all_mail) = (60, [first] + others)
  runs = all_mail.map(mail => model.run(bytes, mail, limit))
  expected = Sheet {
    task: "t",
    limit,
    express: ExpressTime.of(runs.sum(run => run.steps.size)),
    bags: List.filled_by(runs.size, at => {
      Bag { mail: all_mail[at], expected: runs[at].posted.map(letter => i32(letter)) }
    }),
  }

  var report = List<u8>()
  draft = Draft { task: "t", limit, express: 1, bags: all_mail.map(mail => DraftBag { mail }) }
  (verdict, finished) = set(bytes, draft, :off, piece => report.extend(text_of(piece)))
  expect (verdict, report) == reported(bytes, expected, none)
  expect finished == if runs.all(run => run.stop == :bell) { some(expected) } else { none }

  sheet = finished else return
  text = sheets.written(sheet)
  (earned, played) = reported(bytes, sheets.parse(text), sheets.parse(text).express)
  expect earned == :express
  expect set(bytes, sheets.parse_draft(text), :off, _ => {}) == (verdict, finished)

  time = sheet.express else panic("a finished sheet has an express time")
  expect played.ends_with(
    "express: {judge.ticks_text(time)} (the express time is {time.with_commas()})\n"
  )
}
