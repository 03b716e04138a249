// The command line. Only this file and stderr.stet read or write anything.
import cli
import io
import system
import unix { Terminal }
import ./challenges { Challenge }
import ./handbook
import ./judge { Limit, Mail }
import ./listing
import ./moves
import ./office
import ./playing { Plan }
import ./reports
import ./scores { Verdict }
import ./setting
import ./sheets { Sheet }
import ./stderr
import ./tracing { LineCount, Trace }

// The Pneumatic Post Office, a puzzle whose programs only send capsules between desks.
type Command =
  | challenges  // list the challenges
  | desks  // list the desks, their bytes and the clerks' delays
  | assemble(listing: cli.FileOrDash)  // turn a listing of moves into bytes, on standard output
  | run(challenge: Challenge, program: cli.FileOrDash, RunOptions)  // judge a program's bytes
  | play(sheet: cli.FileOrDash, program: cli.FileOrDash, PlayOptions)  // judge a program on a sheet
  // finish a sheet from a solution
  | set(sheet: cli.FileOrDash, program: cli.FileOrDash, SetOptions)
  | sheet(challenge: Challenge)  // print a challenge as a sheet

data RunOptions {
  mail: Text?,       // use one bag of these numbers, in place of the challenge's bags
  trace: Bool,       // print each tick's move, and the answers that land on it
  last: LineCount?,  // print just the last N lines of each bag's trace
  limit: Limit?,     // cut each bag off after N ticks, in place of the challenge's own limit
}

data PlayOptions {
  trace: Bool,       // print each tick's move, and the answers that land on it
  last: LineCount?,  // print just the last N lines of each bag's trace
  limit: Limit?,     // cut each bag off after N ticks, in place of the sheet's own limit
}

data SetOptions {
  trace: Bool,       // print each tick's move, and the answers that land on it, on standard error
  last: LineCount?,  // print just the last N lines of each bag's trace, on standard error
}

Command is cli.Cli

RunOptions is cli.Cli {
  mail as "--mail NUMBERS", last as "--last N", limit as "--limit N"
}

PlayOptions is cli.Cli { last as "--last N", limit as "--limit N" }
SetOptions is cli.Cli { last as "--last N" }

// No command runs a program that has no moves, or makes one.
claim never uses office.Office.tick except [judge.run_ticks]
claim before judge.run_ticks(program, _, _, _, _) { program.size >= 1 }
claim before moves.encode(program) { program.size >= 1 }

const trouble = u8(2)
const closed_pipe = u8(141)

fn read(file: cli.FileOrDash) -> List<u8> { io.reader_or_stdin(file.path()).read_all() }

fn show(output: [u8]) -> u8 {
  io.with_stdout(print => print(output))
  0
}

fn show_sheet(sheet: Sheet) -> u8 {
  io.with_stdout(print => sheets.write(sheet, print))
  0
}

fn assemble(file: cli.FileOrDash) -> u8 {
  program = listing.parse(read(file).utf8_lossy()) catch listing.Mistake(mistake) {
    return io.report(Verdict.refused.exit_code, "post: {system.unquoted_line("{mistake}")}")
  }

  show(moves.encode(program))
}

table choose_trace(has_trace: Bool, last: LineCount?) -> Trace {
  _     | some(count) => :tail(count)
  true  | none        => :full
  false | none        => :off
}

type BadMail = not_numbers | breaks_rule

fn BadMail.message(self, challenge: Challenge) -> LogLine {
  match self {
    :not_numbers => "--mail takes 32-bit numbers, with spaces between them"
    :breaks_rule =>
      "the mail for {challenge.name} has to be {system.unquoted_line(challenge.mail_rule)}"
  }
}

fn challenge_plan(challenge: Challenge, options: RunOptions) -> Plan fails BadMail {
  claim if succeeds { result.limit == (options.limit else challenge.limit) }
  claim if succeeds { result.trace == choose_trace(options.trace, options.last) }
  claim if options.mail is none {
    succeeds and result.bags == challenge.bags() and result.express == challenge.express
  }

  claim if succeeds and options.mail is not none {
    result.express is none and result.bags is [bag] and challenge.bag(bag.mail) == bag
  }

  limit = options.limit else challenge.limit
  trace = choose_trace(options.trace, options.last)
  text = options.mail
    else return Plan { bags: challenge.bags(), express: challenge.express, limit, trace }

  var mail: Mail = []
  for word in text.words() { mail.push(sheets.parse_letter(word) else fail :not_numbers) }

  bag = challenge.bag(mail) else fail :breaks_rule
  Plan { bags: [bag], express: none, limit, trace }
}

fn run(challenge: Challenge, file: cli.FileOrDash, options: RunOptions) -> u8 {
  // What's judged is the player's bytes, on the plan that was asked for.
  claim before playing.play(judged, used, _) {
    last read(file) returned given
      and judged == given
      and used == challenge_plan(challenge, options)
  }

  claim if succeeds and challenge_plan(challenge, options) succeeds { playing.play returned _ }
  claim if succeeds { (result == 0) == (playing.play returned :solved | :express) }

  plan = challenge_plan(challenge, options) catch problem {
    return cli.report(cli.invalid("post", problem.message(challenge)))
  }

  show_report(read(file), plan)
}

fn show_report(bytes: [u8], plan: Plan) -> u8 {
  var exit_code = trouble
  io.with_stdout(print => {
    // Standard output has its own buffer, so the end of a bag needs nothing done.
    verdict = playing.play(bytes, plan, piece => if piece is :text(text) { print(text) })
    exit_code = verdict.exit_code
  })

  exit_code
}

fn sheet_plan(take sheet: Sheet, options: PlayOptions) -> Plan {
  claim result.bags == sheet.bags and result.express == sheet.express
  claim result.limit == (options.limit else sheet.limit)
  claim result.trace == choose_trace(options.trace, options.last)

  limit = options.limit else sheet.limit
  trace = choose_trace(options.trace, options.last)
  Plan { express: sheet.express, bags: sheet.bags, limit, trace }
}

// So `play` on a challenge's sheet judges and reports just as `run` does.
pub proof fn a_challenge_and_its_sheet_have_one_plan(
  challenge: Challenge,
  limit: Limit?,
  trace: Bool,
  last: LineCount?,
) {
  claim if challenge_plan(challenge, RunOptions { mail: none, trace, last, limit }) returns plan
      and sheets.of(challenge) returns sheet {
    sheet_plan(sheet, PlayOptions { trace, last, limit }) == plan
  }
}

fn play(sheet_file: cli.FileOrDash, file: cli.FileOrDash, options: PlayOptions) -> u8 {
  // What's judged is the player's bytes, on the sheet that was read.
  claim before playing.play(judged, used, _) {
    last read(file) returned given
      and judged == given
      and last sheets.parse(_) returned sheet
      and used == sheet_plan(sheet, options)
  }

  claim if succeeds { playing.play returned _ }
  claim if succeeds { (result == 0) == (playing.play returned :solved | :express) }

  plan = sheet_plan(sheets.parse(read(sheet_file)), options)
  show_report(read(file), plan)
}

fn set(sheet_file: cli.FileOrDash, file: cli.FileOrDash, options: SetOptions) -> u8 {
  // What's judged is the setter's bytes, on the draft that was read.
  claim before setting.set(judged, used, _, _) {
    last read(file) returned given
      and judged == given
      and last sheets.parse_draft(_) returned parsed
      and used == parsed
  }

  // Standard output gets the finished sheet and nothing else, and only then is the exit code 0.
  claim never uses Stdout except [show_sheet]
  claim before show_sheet(shown) {
    last setting.set(_, _, _, _) returned outcome and outcome.1 == shown
  }

  claim if succeeds { (result == 0) == (show_sheet returned _) }
  claim if succeeds {
    last setting.set(_, _, _, _) returned outcome and (result == 0) == (outcome.0 == :solved)
  }

  // At a terminal, all of a bag's lines are written before the next bag begins.
  claim before tracing.run(_, _, _, _, _, _) {
    Terminal.is_terminal(:error) returned false
      or after reports.print_run(_, _, _) returned _ { stderr.Buffer.flush returned _ }
  }

  draft = sheets.parse_draft(read(sheet_file))
  trace = choose_trace(options.trace, options.last)
  bytes = read(file)
  (verdict, finished) =
    stderr.with_report(trace, report => setting.set(bytes, draft, trace, report))
  if finished is some(sheet) { show_sheet(sheet) } else { verdict.exit_code }
}

fn main() -> u8 {
  command = cli.read<Command>("post") catch e { return cli.report(e) }
  {
    match command {
      :challenges => show(handbook.challenge_list())
      :desks => show(handbook.desks())
      :assemble(file) => assemble(file)
      :run(challenge, file, options) => run(challenge, file, options)
      :play(sheet, file, _) | :set(sheet, file, _)
        if sheet.file() is none and file.file() is none =>
          cli.report(cli.invalid("post", "only one of SHEET and PROGRAM can be -"))
      :play(sheet, file, options) => play(sheet, file, options)
      :set(sheet, file, options) => set(sheet, file, options)
      :sheet(challenge) => show_sheet(sheets.of(challenge))
    }
  } catch e {
    match e {
      sheets.Mistake(mistake) => io.report(trouble, "post: {system.unquoted_line("{mistake}")}")
      stderr.LostReport(lost) => if lost.reason is :closed { closed_pipe } else { trouble }
      io.Error(reason) => io.report(trouble, "post: {reason}")
    }
  }
}
