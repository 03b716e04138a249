// Takes a program through a challenge's bags, and reports on each one and on the whole.
import ./judge { Bag, Ending, Limit }
import ./moves
import ./tracing

pub table Verdict | word: Str | exit_code: u8 {
  express         | "express" | 0
  solved          | "solved"  | 0
  wrong           | "wrong"   | 1
  fault           | "fault"   | 1
  cut_off         | "cut off" | 1
  refused         | "refused" | 3
}

// There's no express time for a player's own mail.
pub data Plan { bags: List<Bag>, express: Size?, limit: Limit, has_trace: Bool }

// Stops at the first bag that isn't delivered. `print` is given the report as it's made, so that a
// long trace takes no memory.
pub fn play<E>(bytes: [u8], plan: Plan, print: fn([u8]) fails E) -> Verdict fails E uses nothing {
  program = moves.decode(bytes) catch refusal {
    print("{Verdict.refused.word}: {refusal}\n")
    return :refused
  }

  var ticks = 0
  for index, bag in plan.bags {
    run = if plan.has_trace {
      print(tracing.heading)
      judge.run_watched(
        program,
        bag,
        plan.limit,
        (tick, sent, clerks) => print(tracing.line(tick, sent, clerks)),
      )
    } else {
      judge.run(program, bag, plan.limit)
    }

    ticks += run.ticks
    print("bag {index + 1}: {run}\n")
    if failure(run.ending) is some(verdict) {
      print("{verdict.word}: {judge.ticks_text(ticks)}\n")
      return verdict
    }
  }

  express = plan.express else {
    print("{Verdict.solved.word}: {judge.ticks_text(ticks)}\n")
    return :solved
  }

  verdict = rank(ticks, express)
  print("{verdict.word}: {judge.ticks_text(ticks)} (the express time is {express.with_commas()})\n")
  verdict
}

table failure(ending: Ending) -> Verdict? {
  :delivered => none
  :wrong_letter(_, _, _) or :extra_letter(_) or :rang_early(_, _) => :wrong
  :fault(_)  => :fault
  :cut_off   => :cut_off
}

fn rank(ticks: Int, express: Size) -> Verdict {
  if ticks <= express { :express } else { :solved }
}

test rank {
  540, 541 => :express
  541, 541 => :express
  542, 541 => :solved
}
