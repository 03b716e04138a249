// Runs a program on one bag of mail, and says how it ended.
import ./clerks { Clerks }
import ./moves { Move }
import ./office { Delivery, Fault, Office }

// The desk `unread` has to be able to count the letters.
pub type Mail = List<i32> where it.size <= i32.max_value()

// The most ticks that a run may take.
pub type Limit = Int where it >= 1

// The letters that a program is given, and those that it has to post.
pub data Bag { mail: Mail, expected: List<i32> }

// `posted` is how many letters had been posted correctly.
pub type Ending =
  | delivered
  | wrong_letter(posted: Size, found: i32, expected: i32)
  | extra_letter(found: i32)
  | rang_early(posted: Size, needed: Size)
  | fault(Fault)
  | cut_off

// `ticks` includes the tick on which the run ended.
pub data Run { ticks: Int, ending: Ending }

pub Run is Shown {
  fn text(self) -> Text {
    match @ending {
      :delivered => "delivered in {ticks_text(@ticks)}"
      :wrong_letter(posted, found, expected) =>
        "on tick {@ticks.with_commas()}, letter {posted + 1} was {found} and should be {expected}"
      :extra_letter(found) =>
        "on tick {@ticks.with_commas()}, one letter too many was posted ({found})"
      :rang_early(posted, needed) =>
        "on tick {@ticks.with_commas()}, the bell rang with {posted} of {needed} posted"
      :fault(fault) => "on tick {@ticks.with_commas()}, {fault}"
      :cut_off => "still running after {ticks_text(@ticks)}"
    }
  }
}

pub fn ticks_text(ticks: Int) -> Text {
  if ticks == 1 { "1 tick" } else { "{ticks.with_commas()} ticks" }
}

pub fn run(program: [Move], bag: Bag, limit: Limit) -> Run uses nothing {
  claim terminates
  claim never panics
  claim never allocates
  claim result.ticks <= limit
  claim if result.ending is :cut_off { result.ticks == limit }

  run_watched(program, bag, limit, (_, _, _) => {})
}

// Like `run`, but shows `watch` each tick's number and delivery, and the clerks on that tick.
pub inline fn run_watched<E>(
  program: [Move],
  bag: Bag,
  limit: Limit,
  watch: fn(Int, Delivery, Clerks) fails E,
) -> Run fails E {
  var post_office = Office.new()

  // Letters are checked as they're posted and aren't kept, so that memory can't grow.
  var posted: Size = 0
  for done in 0..limit {
    ticks = done + 1
    sent = post_office.tick(program, bag.mail) catch fault {
      return Run { ticks, ending: :fault(fault) }
    }

    watch(ticks, sent, post_office.clerks)

    if sent.move.to == :outbox {
      expected = bag.expected.get(posted)
        else return Run { ticks, ending: :extra_letter(sent.capsule) }
      if sent.capsule != expected {
        return Run { ticks, ending: :wrong_letter(posted, sent.capsule, expected) }
      }

      posted += 1
    } else if sent.move.to == :bell {
      needed = bag.expected.size
      return Run {
        ticks,
        ending: if posted == needed { :delivered } else { :rang_early(posted, needed) },
      }
    }
  }

  Run { ticks: limit, ending: :cut_off }
}
