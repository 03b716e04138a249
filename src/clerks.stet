// The clerks' delays, and the answers that are on their way.
must not panic

// An answer that's started on tick t is in the out-tray for the move on tick t + delay.
pub table Clerk | delay: Delay {
  adder         | 2
  comparer      | 3
  fetcher       | 4
  multiplier    | 5
  dispatcher    | 3
}

// The wheel has a slot for this tick, and for each one that an answer can be promised for.
const slots = 8
const clerk_count = 5

type Delay = Int where 1 <= it < slots
type Slot = Int where 0 <= it < slots

// A timing wheel, so that a tick costs the same however many answers are on their way.
pub type Clerks {
  out_trays: [i32; clerk_count] = [0; clerk_count],
  now: Slot = 0,

  // The answers that land `wait` ticks from now are in slot (now + wait) % slots.
  answers: [[i32; clerk_count]; slots] = [[0; clerk_count]; slots],

  // Byte `wait` has a bit for each clerk whose answer lands that many ticks from now.
  due: u64 = 0,
}
  // Nothing is due later than its clerk's delay, so a new tick always has room for a new promise.
  claim every clerk: Clerk {
    every wait in clerk.delay + 1..8 { @answer_due(clerk, wait) is none }
  }

pub fn Clerks.new() -> Clerks {
  claim every clerk: Clerk {
    result.out_tray(clerk) == 0 and every wait in 0..8 { result.answer_due(clerk, wait) is none }
  }

  Clerks {}
}

pub fn Clerks.out_tray(self, clerk: Clerk) -> i32 { @out_trays[Int(clerk)] }

// Whether the clerk's answer landed on this very tick.
pub fn Clerks.has_landed(self, clerk: Clerk) -> Bool {
  claim result == (@answer_due(clerk, 0) is not none)

  @is_due(clerk, 0)
}

// The answer that the clerk will give `wait` ticks from now, if he'll give one then.
pub spec fn Clerks.answer_due(self, clerk: Clerk, wait: Int) -> i32? {
  if 0 <= wait < slots and @is_due(clerk, wait) {
    @answers[(@now + wait) % slots][Int(clerk)]
  } else {
    none
  }
}

fn Clerks.is_due(self, clerk: Clerk, wait: Slot) -> Bool { @due & due_bit(clerk, wait) != 0 }

fn due_bit(clerk: Clerk, wait: Slot) -> u64 { u64(1) << (8 * wait + Int(clerk)) }

pub inline fn Clerks.promise(edit self, clerk: Clerk, answer: i32) {
  claim every other: Clerk { @out_tray(other) == (old self).out_tray(other) }
  claim every other: Clerk {
    every wait in 0..8 {
      @answer_due(other, wait)
        == if other == clerk and wait == clerk.delay {
          some(answer)
        } else {
          (old self).answer_due(other, wait)
        }
    }
  }

  @answers[(@now + clerk.delay) % slots][Int(clerk)] = answer
  @due |= due_bit(clerk, clerk.delay)
}

// Moves on to the next tick, and lands the answers that were promised for it.
pub inline fn Clerks.advance(edit self) {
  claim every clerk: Clerk {
    @out_tray(clerk) == ((old self).answer_due(clerk, 1) else (old self).out_tray(clerk))
  }

  claim every clerk: Clerk {
    every wait in 0..8 {
      @answer_due(clerk, wait) == (old self).answer_due(clerk, wait + 1)
    }
  }

  @now = (@now + 1) % slots
  @due >>= 8
  for clerk in Clerk.all {
    if @has_landed(clerk) { @out_trays[Int(clerk)] = @answers[@now][Int(clerk)] }
  }
}
