// The processor. It makes one move on each tick.
import ./clerks { Clerk, Clerks }
import ./moves { Move, Source, Target }
import ./rules

pub const pigeonhole_count = 256

pub type Office {
  pub readonly clerks: Clerks = Clerks.new(),
  next_move: Size = 0,  // This is the move that comes next unless a jump lands.
  letters_taken: Size = 0,
  shelves: [i32; 4] = [0; 4],
  add_in: i32 = 0,
  mul_in: i32 = 0,
  less_in: i32 = 0,
  file_in: i32 = 0,
  jump_in: i32 = 0,
  pigeonholes: [i32; pigeonhole_count] = [0; pigeonhole_count],

  // The delivery that was made on each tick so far. Only claims read it, so it takes no memory.
  pub readonly past: ProofOnly<List<Delivery>> = proof_only([]),
}

// What a tick did: it made the program's move number `at`, which carried `capsule`.
pub data Delivery { at: Size, move: Move, capsule: i32 }

// Something that a move asked for and that can't be done.
pub type Fault = no_move(Int) | inbox_empty(at: Size) | no_pigeonhole(at: Size, number: i32)

pub Fault is Shown {
  fn text(self) -> Text {
    match self {
      :no_move(at) => "there's no move {at}, and the bell hasn't rung"
      :inbox_empty(at) => "move {at} takes a letter from an empty inbox"
      :no_pigeonhole(at, number) => "move {at} needs pigeonhole {number}, which doesn't exist"
    }
  }
}

pub fn Office.new() -> Office {
  claim result.past.size == 0 and result.follows_rules()

  Office {}
}

// Every desk holds what the rules say that it should after these ticks. A fault can end that.
pub spec fn Office.follows_rules(self) -> Bool {
  @next_move == rules.following(@past)
    and @letters_taken == rules.letters_taken(@past)
    and @desks_follow(@past)
    and @pigeonholes_follow(@past)
    and clerks_follow(@clerks, @past)
}

spec fn Office.desks_follow(self, past: [Delivery]) -> Bool {
  @shelves[0] == rules.held(past, :a)
    and @shelves[1] == rules.held(past, :b)
    and @shelves[2] == rules.held(past, :c)
    and @shelves[3] == rules.held(past, :d)
    and @add_in == rules.held(past, :add_in)
    and @mul_in == rules.held(past, :mul_in)
    and @less_in == rules.held(past, :less_in)
    and @file_in == rules.held(past, :file_in)
    and @jump_in == rules.held(past, :jump_in)
}

spec fn Office.pigeonholes_follow(self, past: [Delivery]) -> Bool {
  every hole in 0..256 { @pigeonholes[hole] == rules.filed(past, hole) }
}

pub spec fn clerks_follow(clerks: Clerks, past: [Delivery]) -> Bool {
  every clerk: Clerk {
    clerks.out_tray(clerk) == rules.out_tray(past, clerk) and every wait in 0..8 {
      clerks.answer_due(clerk, wait) == rules.landing(past, clerk, past.size + wait)
    }
  }
}

// Lands the answers that are due, and then makes a move. Posting a letter and ringing the bell are
// left to the caller, who has to pass the same program and mail on every tick.
pub inline fn Office.tick(edit self, program: [Move], mail: [i32]) -> Delivery fails Fault
    uses nothing {
  require @letters_taken <= mail.size <= i32.max_value()

  // A tick succeeds whenever the rules allow it, with just their delivery, and otherwise reports
  // just their fault.
  claim if (old self).follows_rules() and rules.next(program, mail, old @past) returns sent {
    succeeds and result == sent
  }

  claim if (old self).follows_rules() and rules.next(program, mail, old @past) fails fault {
    fails fault
  }

  claim if succeeds { @past == old @past + [result] }
  claim if (old self).follows_rules() and succeeds { @follows_rules() }

  // The claims above would all hold if the code and rules.stet had the same slip. Those below don't
  // use rules.stet, and each is the only one here that would catch such a slip in its part of the
  // timing.

  // This checks `rules.out_tray`: an out-tray changes only when an answer is due, and then to that
  // answer.
  claim every clerk: Clerk {
    @clerks.out_tray(clerk)
      == ((old @clerks).answer_due(clerk, 1) else (old @clerks).out_tray(clerk))
  }

  // This checks `rules.started` and `rules.landing`: each answer on its way comes one tick closer,
  // even on a fault, and the only new one is for the capsule just sent. Clerks claims that nothing
  // is due later than a delay, so the new one takes no other's place, and no answer is ever lost.
  claim every clerk: Clerk {
    every wait in 0..8 {
      @clerks.answer_due(clerk, wait)
        == if succeeds and wait == clerk.delay {
          (old self).answer_to(result, clerk)
        } else {
          (old @clerks).answer_due(clerk, wait + 1)
        }
    }
  }

  // This checks `rules.move_number`: moves are made in order, except on the very tick that a jump
  // is due.
  claim if succeeds {
    result.at
        == (if (old @clerks).answer_due(:dispatcher, 1) is some(to) {
          Int(to)
        } else {
          old @next_move
        })
      and result.move == program[result.at]
      and @next_move == result.at + 1
  }

  // This checks `rules.capsule_from`: a move that reads an out-tray sees that clerk's answer, even
  // one that landed on this tick.
  claim if succeeds and clerk_at(result.move.from) is some(clerk) {
    result.capsule == @clerks.out_tray(clerk)
  }

  @clerks.advance()
  at = if @clerks.has_landed(:dispatcher) { Int(@clerks.out_tray(:dispatcher)) } else { @next_move }
  move = program.get(at) else fail :no_move(at)
  @next_move = at + 1

  capsule: i32 = match move.from {
    :number => move.number
    :inbox => {
      letter = mail.get(@letters_taken) else fail :inbox_empty(at)
      @letters_taken += 1
      letter
    }
    :unread => i32(mail.size - @letters_taken)
    :a => @shelves[0]
    :b => @shelves[1]
    :c => @shelves[2]
    :d => @shelves[3]
    :add_out => @clerks.out_tray(:adder)
    :mul_out => @clerks.out_tray(:multiplier)
    :less_out => @clerks.out_tray(:comparer)
    :fetch_out => @clerks.out_tray(:fetcher)
  }

  match move.to {
    :outbox | :bin | :bell => {}
    :a => @shelves[0] = capsule
    :b => @shelves[1] = capsule
    :c => @shelves[2] = capsule
    :d => @shelves[3] = capsule
    :add_in => @add_in = capsule
    :add_go => @clerks.promise(:adder, @add_in +% capsule)
    :mul_in => @mul_in = capsule
    :mul_go => @clerks.promise(:multiplier, @mul_in *% capsule)
    :less_in => @less_in = capsule
    :less_go => @clerks.promise(:comparer, i32(@less_in < capsule))
    :fetch_go => @clerks.promise(:fetcher, @pigeonholes[pigeonhole(capsule, at)])
    :file_in => @file_in = capsule
    :file_go => @pigeonholes[pigeonhole(@file_in, at)] = capsule
    :jump_in => @jump_in = capsule
    :jump_go => @clerks.promise(:dispatcher, capsule)
    :jump_if => if capsule != 0 { @clerks.promise(:dispatcher, @jump_in) }
  }

  sent = Delivery { at, move, capsule }
  @past = proof_only(@past + [sent])
  sent
}

fn pigeonhole(number: i32, at: Size) -> Size fails Fault {
  if not (0 <= number < pigeonhole_count) { fail :no_pigeonhole(at, number) }
  number
}

// The answer that a delivery starts this clerk on, if it starts him. This repeats `rules.started`
// on purpose, so as to check it.
spec fn Office.answer_to(self, sent: Delivery, clerk: Clerk) -> i32? {
  match (sent.move.to, clerk) {
    (:add_go, :adder) => i32.wrap(Int(@add_in) + sent.capsule)
    (:mul_go, :multiplier) => i32.wrap(Int(@mul_in) * sent.capsule)
    (:less_go, :comparer) => if @less_in < sent.capsule { 1 } else { 0 }
    (:fetch_go, :fetcher) => @pigeonholes.get(sent.capsule)
    (:jump_go, :dispatcher) => sent.capsule
    (:jump_if, :dispatcher) if sent.capsule != 0 => @jump_in
    else => none
  }
}

// The clerk whose out-tray this desk is.
spec fn clerk_at(desk: Source) -> Clerk? {
  match desk {
    :add_out => :adder
    :mul_out => :multiplier
    :less_out => :comparer
    :fetch_out => :fetcher
    else => none
  }
}
