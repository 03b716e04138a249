// The command line. Only this file reads or writes anything.
import cli
import io
import system
import ./challenges { Challenge }
import ./judge { Limit }
import ./listing
import ./moves
import ./session

// The Pneumatic Post Office, a puzzle whose programs only send capsules between desks.
type Command =
  | assemble(listing: cli.FileOrDash)  // turn a listing of moves into bytes, on standard output
  | run(challenge: Challenge, program: cli.FileOrDash, RunOptions)  // judge a program's bytes

data RunOptions {
  trace: Bool,    // print each tick's move, and the answers that land on it
  limit: Limit?,  // cut each bag off after N ticks, in place of the challenge's own limit
}

Command is cli.Cli
RunOptions is cli.Cli { limit as "--limit N" }

const trouble = u8(2)

fn read(file: cli.FileOrDash) -> List<u8> { io.reader_or_stdin(file.path()).read_all() }

fn assemble(file: cli.FileOrDash) -> u8 {
  program = listing.parse(read(file).utf8_lossy()) catch listing.Mistake(mistake) {
    return io.report(session.Verdict.refused.exit_code, "post: {system.unquoted_line("{mistake}")}")
  }

  io.with_stdout(print => print(moves.encode(program)))
  0
}

fn run(challenge: Challenge, file: cli.FileOrDash, options: RunOptions) -> u8 {
  bytes = read(file)
  plan = session.Plan {
    challenge,
    limit: options.limit else challenge.limit,
    has_trace: options.trace,
  }

  var exit_code = trouble
  io.with_stdout(print => { exit_code = session.play(bytes, plan, print).exit_code })
  exit_code
}

fn main() -> u8 {
  command = cli.read<Command>("post") catch e { return cli.report(e) }
  {
    match command {
      :assemble(file) => assemble(file)
      :run(challenge, file, options) => run(challenge, file, options)
    }
  } catch e {
    io.report(trouble, "post: {e}")
  }
}
