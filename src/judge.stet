// Runs a program on one bag of mail, and says how it ended.
import ./clerks { Clerks }
import ./moves { Move }
import ./office { Delivery, Fault, Office }
import ./rules { has_rung, history }

// The desk `unread` has to be able to count the letters.
pub type Mail = List<i32> where it.size <= i32.max_value()

// The most letters on each side of a sheet's bag.
pub const max_letters = 10_000

// The most ticks that a run may take.
pub type Limit = Int where it >= 1

// The letters that a program is given, and those that it has to post.
pub data Bag { mail: Mail, expected: List<i32> }

// `posted` is how many letters had been posted correctly.
pub type Ending =
  | delivered
  | wrong_letter(posted: Size, found: i32, expected: i32)
  | extra_letter(found: i32)
  | rang_early(posted: Size, needed: Size)
  | fault(Fault)
  | cut_off

// `ticks` includes the tick on which the run ended.
pub data Run { ticks: Int, ending: Ending }

pub Run is Shown {
  fn text(self) -> Text {
    match @ending {
      :delivered => "delivered in {ticks_text(@ticks)}"
      :wrong_letter(posted, found, expected) =>
        "on tick {@ticks.with_commas()}, letter {posted + 1} was {found} and should be {expected}"
      :extra_letter(found) =>
        "on tick {@ticks.with_commas()}, one letter too many was posted ({found})"
      :rang_early(posted, needed) =>
        "on tick {@ticks.with_commas()}, the bell rang with {posted} of {needed} posted"
      :fault(fault) => "on tick {@ticks.with_commas()}, {fault}"
      :cut_off => "still running after {ticks_text(@ticks)}"
    }
  }
}

pub fn ticks_text(ticks: Int) -> Text {
  if ticks == 1 { "1 tick" } else { "{ticks.with_commas()} ticks" }
}

pub fn run(program: [Move], mail: Mail, expected: [i32], limit: Limit) -> Run uses nothing {
  claim terminates
  claim never panics
  claim never allocates
  claim result.ticks <= limit
  claim if result.ending is :cut_off { result.ticks == limit }
  claim is_true_report(result, program, Bag { mail, expected }, limit)

  run_ticks(program, mail, expected, limit, (_, _, _) => {})
}

// Like `run`, but shows `watch` each tick's number and delivery, and the clerks on that tick. The
// bag may be open, with no `answer`. Just then, the letters that were posted are kept and returned.
pub inline fn run_watched<E>(
  program: [Move],
  mail: Mail,
  answer: [i32]?,
  limit: Limit,
  watch: fn(Int, Delivery, Clerks) fails E,
) -> (Run, List<i32>) fails E {
  claim if succeeds {
    is_true_outcome(result.0, result.1, program, mail, answer, limit)
  }

  var kept = List<i32>()
  report = run_ticks(program, mail, answer, limit, (tick, sent, clerks) => {
    invariant if answer is none { kept == rules.posted(history(program, mail, tick - 1)) }

    watch(tick, sent, clerks)
    if sent.move.to == :outbox and answer is none and kept.size < max_letters {
      kept.push(sent.capsule)
    }
  })

  (report, kept)
}

// Every run goes through this loop. An open bag has no `answer`, and takes any letters that fit.
inline fn run_ticks<E>(
  program: [Move],
  mail: Mail,
  answer: [i32]?,
  limit: Limit,
  watch: fn(Int, Delivery, Clerks) fails E,
) -> Run fails E {
  (least, most) = if answer is some(letters) {
    (letters.size, letters.size)
  } else {
    (0, max_letters)
  }

  var post_office = Office.new()

  // Letters are checked as they're posted and aren't kept, so that memory can't grow.
  var posted: Size = 0
  for done in 0..limit {
    invariant post_office.follows_rules()
    invariant post_office.past == history(program, mail, done)
    invariant post_office.past.size == done and not has_rung(post_office.past)
    invariant posted <= most and rules.posted(post_office.past).size == posted
    invariant if answer is some(letters) { rules.posted(post_office.past) == letters[..posted] }

    ticks = done + 1
    sent = post_office.tick(program, mail) catch fault {
      return Run { ticks, ending: :fault(fault) }
    }

    watch(ticks, sent, post_office.clerks)

    if sent.move.to == :outbox {
      if posted == most { return Run { ticks, ending: :extra_letter(sent.capsule) } }
      if answer is some(letters) and sent.capsule != letters[posted] {
        return Run { ticks, ending: :wrong_letter(posted, sent.capsule, letters[posted]) }
      }

      posted += 1
    } else if sent.move.to == :bell {
      return Run {
        ticks,
        ending: if posted < least { :rang_early(posted, least) } else { :delivered },
      }
    }
  }

  Run { ticks: limit, ending: :cut_off }
}

// The program has made a move on each of these ticks, and has done nothing to end its run.
pub spec fn is_still_running(program: [Move], bag: Bag, ticks: Int) -> Bool {
  made = history(program, bag.mail, ticks)
  made.size == ticks and not has_rung(made) and rules.posted(made).is_prefix_of(bag.expected)
}

// The run is reported as ending on the very tick that it did, and for the right reason.
pub spec fn is_true_report(report: Run, program: [Move], bag: Bag, limit: Int) -> Bool {
  earlier = history(program, bag.mail, report.ticks - 1)
  made = history(program, bag.mail, report.ticks)
  letters = rules.posted(made)

  1 <= report.ticks <= limit
    and is_still_running(program, bag, report.ticks - 1)
    and made.size == (if report.ending is :fault(_) { report.ticks - 1 } else { report.ticks })
    and match report.ending {
      :delivered => has_rung(made) and letters == bag.expected
      :wrong_letter(count, found, expected) => count < bag.expected.size
        and letters == bag.expected[..count] + [found]
        and found != expected
        and expected == bag.expected[count]
      :extra_letter(found) => letters == bag.expected + [found]
      :rang_early(count, needed) => has_rung(made)
        and count < needed
        and needed == bag.expected.size
        and letters == bag.expected[..count]
      :fault(fault) => rules.next(program, bag.mail, earlier) fails found and found == fault
      :cut_off => report.ticks == limit and is_still_running(program, bag, limit)
    }
}

// The run is reported as it would be for the bag that was found, whose answer is all that the
// program posted, unless that was more than 10,000 letters.
pub spec fn is_true_open_report(
  report: Run,
  found: Bag,
  program: [Move],
  mail: [i32],
  limit: Int,
) -> Bool {
  found.mail == mail
    and is_true_report(report, program, found, limit)
    and if report.ending is :extra_letter(_) {
      found.expected.size == 10_000
    } else {
      found.expected.size <= 10_000
        and found.expected == rules.posted(history(program, mail, report.ticks))
    }
}

// The report is true of either kind of bag, and an open one's answer is `kept`.
pub spec fn is_true_outcome(
  report: Run,
  kept: [i32],
  program: [Move],
  mail: Mail,
  answer: [i32]?,
  limit: Int,
) -> Bool {
  if answer is some(expected) {
    is_true_report(report, program, Bag { mail, expected }, limit)
  } else {
    is_true_open_report(report, Bag { mail, expected: kept }, program, mail, limit)
  }
}

// Left to itself for this long, the program posts exactly the right letters and rings the bell.
pub spec fn delivers(program: [Move], bag: Bag, limit: Int) -> Bool {
  made = history(program, bag.mail, limit)
  has_rung(made) and rules.posted(made) == bag.expected
}

// A right program is never turned down, and a wrong one never gets through.
pub proof fn only_the_right_letters_are_delivered(
  report: Run,
  program: [Move],
  bag: Bag,
  limit: Int,
) {
  require is_true_report(report, program, bag, limit)

  claim (report.ending is :delivered) == delivers(program, bag, limit)
  claim if report.ending is :delivered { report.ticks == history(program, bag.mail, limit).size }

  rules.history_only_grows(program, bag.mail, report.ticks, limit)
}

// Left to itself for this long, the program rings the bell, having posted no more than a bag can
// hold.
pub spec fn fills(program: [Move], mail: [i32], limit: Int) -> Bool {
  made = history(program, mail, limit)
  has_rung(made) and rules.posted(made).size <= 10_000
}

// An open bag takes any answer that fits.
pub proof fn any_letters_fill_an_open_bag(
  report: Run,
  found: Bag,
  program: [Move],
  mail: [i32],
  limit: Int,
) {
  require is_true_open_report(report, found, program, mail, limit)

  claim (report.ending is :delivered) == fills(program, mail, limit)

  rules.history_only_grows(program, mail, report.ticks, limit)
}

// Left to itself for this long, the program gets through this bag, whichever kind it is.
pub spec fn finishes(program: [Move], mail: Mail, answer: [i32]?, limit: Int) -> Bool {
  expected = answer else return fills(program, mail, limit)
  delivers(program, Bag { mail, expected }, limit)
}

// Either kind of bag is delivered just if the program finishes it, and then has its answer.
pub proof fn only_the_finished_are_delivered(
  report: Run,
  kept: List<i32>,
  program: [Move],
  mail: Mail,
  answer: [i32]?,
  limit: Int,
) {
  require is_true_outcome(report, kept, program, mail, answer, limit)

  spec bag = Bag { mail, expected: answer else kept }
  claim (report.ending is :delivered) == finishes(program, mail, answer, limit)
  claim if report.ending is :delivered {
    delivers(program, bag, limit) and report.ticks == history(program, mail, limit).size
  }

  only_the_right_letters_are_delivered(report, program, bag, limit)
  if answer is none {
    any_letters_fill_an_open_bag(report, bag, program, mail, limit)
  }
}

// A program that rings the bell or faults within the limit is never cut off. One that's still going
// at the limit always is, unless it has posted a wrong letter.
pub proof fn only_the_unfinished_are_cut_off(report: Run, program: [Move], bag: Bag, limit: Int) {
  require is_true_report(report, program, bag, limit)

  claim (report.ending is :cut_off) == is_still_running(program, bag, limit)
}

// So nothing that a watcher does can change a run.
pub proof fn only_one_report_is_true(one: Run, other: Run, program: [Move], bag: Bag, limit: Int) {
  require is_true_report(one, program, bag, limit), is_true_report(other, program, bag, limit)

  claim one == other

  if one.ticks < other.ticks {
    rules.history_only_grows(program, bag.mail, one.ticks, other.ticks - 1)
  }

  if other.ticks < one.ticks {
    rules.history_only_grows(program, bag.mail, other.ticks, one.ticks - 1)
  }
}
