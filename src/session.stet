// Takes a program through a challenge's bags, and reports on each one and on the whole.
import ./judge { Bag, Ending, Limit, Run }
import ./moves { Move }
import ./rules
import ./tracing

pub table Verdict | word: Str | exit_code: u8 {
  express         | "express" | 0
  solved          | "solved"  | 0
  wrong           | "wrong"   | 1
  fault           | "fault"   | 1
  cut_off         | "cut off" | 1
  refused         | "refused" | 3
}

// There's no express time for a player's own mail, and a sheet needn't have one.
pub data Plan { bags: List<Bag>, express: Int?, limit: Limit, has_trace: Bool }

// The last line of a report. `ticks` is the total for the bags that were run.
data Score { verdict: Verdict, ticks: Int }

// Stops at the first bag that isn't delivered. `print` is given the report as it's made, so that a
// long trace takes no memory.
pub fn play<E>(bytes: [u8], plan: Plan, print: fn([u8]) fails E) -> Verdict fails E uses nothing {
  // Only bytes that aren't a program are refused, and none of them is run.
  claim if succeeds { (result == :refused) == (moves.decode(bytes) fails _) }
  claim before judge.run_watched(program, _, _, _) { program == moves.decode(bytes) }

  claim if succeeds and moves.decode(bytes) returns program {
    (result is :solved | :express) == delivers_all(program, plan.bags, plan.limit)
  }

  // The player is shown the true score, and its verdict is the one that's returned.
  claim before print_score(score, _, _) { is_true_score(score, moves.decode(bytes), plan) }
  claim if succeeds and result != :refused {
    last print_score(score, _, _) returned _ and score.verdict == result
  }

  program = moves.decode(bytes) catch refusal {
    print("{Verdict.refused.word}: {refusal}\n")
    return :refused
  }

  score = judge_bags(program, plan, print)
  print_score(score, plan.express, print)
  score.verdict
}

fn judge_bags<E>(program: [Move], plan: Plan, print: fn([u8]) fails E) -> Score fails E {
  claim if succeeds { is_true_score(result, program, plan) }

  var ticks = 0
  for index, bag in plan.bags {
    invariant delivers_all(program, plan.bags[..index], plan.limit)
    invariant ticks == total_ticks(program, plan.bags[..index], plan.limit)

    run = judge_bag(program, bag, plan, print)
    proof judge.only_the_right_letters_are_delivered(run, program, bag, plan.limit)
    ticks += run.ticks
    print("bag {index + 1}: {run}\n")
    if failure(run.ending) is some(verdict) { return Score { verdict, ticks } }
  }

  express = plan.express else return Score { verdict: :solved, ticks }
  Score { verdict: rank(ticks, express), ticks }
}

fn judge_bag<E>(program: [Move], bag: Bag, plan: Plan, print: fn([u8]) fails E) -> Run fails E {
  claim if succeeds { judge.is_true_report(result, program, bag, plan.limit) }

  // A trace changes nothing.
  claim if succeeds and judge.run(program, bag, plan.limit) returns untraced {
    result == untraced
  } by {
    judge.only_one_report_is_true(
      result,
      judge.run(program, bag, plan.limit),
      program,
      bag,
      plan.limit,
    )
  }

  if not plan.has_trace { return judge.run(program, bag, plan.limit) }

  print(tracing.heading)
  judge.run_watched(
    program,
    bag,
    plan.limit,
    (tick, sent, clerks) => print(tracing.line(tick, sent, clerks)),
  )
}

fn print_score<E>(score: Score, express: Int?, print: fn([u8]) fails E) fails E {
  line = "{score.verdict.word}: {judge.ticks_text(score.ticks)}"
  if score.verdict is :solved | :express and express is some(time) {
    print("{line} (the express time is {time.with_commas()})\n")
  } else {
    print("{line}\n")
  }
}

pub spec fn delivers_all(program: [Move], bags: [Bag], limit: Int) -> Bool {
  every bag in bags { judge.delivers(program, bag, limit) }
}

// The ticks that the program takes to ring the bell, for all of these bags.
spec fn total_ticks(program: [Move], bags: [Bag], limit: Int) -> Int {
  bags.sum(bag => rules.history(program, bag.mail, limit).size)
}

spec fn is_true_score(score: Score, program: [Move], plan: Plan) -> Bool {
  first_failed = plan.bags.find_where(bag => not judge.delivers(program, bag, plan.limit)) else {
    is_fast = plan.express is some(express) and score.ticks <= express
    return score.ticks == total_ticks(program, plan.bags, plan.limit)
      and score.verdict == if is_fast { Verdict.express } else { :solved }
  }

  any last: Run {
    judge.is_true_report(last, program, plan.bags[first_failed], plan.limit)
      and score.ticks == total_ticks(program, plan.bags[..first_failed], plan.limit) + last.ticks
      and score.verdict == match last.ending {
        :cut_off => Verdict.cut_off
        :fault(_) => :fault
        else => :wrong
      }
  }
}

table failure(ending: Ending) -> Verdict? {
  :delivered => none
  :wrong_letter(_, _, _) or :extra_letter(_) or :rang_early(_, _) => :wrong
  :fault(_)  => :fault
  :cut_off   => :cut_off
}

fn rank(ticks: Int, express: Int) -> Verdict {
  if ticks <= express { :express } else { :solved }
}

test rank {
  540, 541 => :express
  541, 541 => :express
  542, 541 => :solved
}
