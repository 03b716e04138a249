// The rules of the post office, for claims to use. None of this is ever run.
//
// There's no state here, and no timing wheel. `past` is the deliveries that have been made so far,
// one for each tick, and everything that a program can see is worked out from those. The numbers
// are written out again, so that a slip in one of the code's tables fails a proof.
import ./clerks { Clerk }
import ./moves { Move, Source, Target }
import ./office { Delivery, Fault }

// What the tick after `past` delivers, or why it can't.
pub spec fn next(program: [Move], mail: [i32], past: [Delivery]) -> Delivery fails Fault {
  wanted = move_number(past)
  if not (0 <= wanted < program.size) { fail :no_move(wanted) }
  at = Size.of(wanted) else fail :no_move(wanted)  // No real program is this long.
  move = program[at]
  if move.from == :inbox and letters_taken(past) >= mail.size { fail :inbox_empty(at) }

  capsule = capsule_from(move, mail, past)
  hole = if move.to == :fetch_go { capsule } else { held(past, :file_in) }
  if move.to is :fetch_go | :file_go and not (0 <= hole <= 255) { fail :no_pigeonhole(at, hole) }
  Delivery { at, move, capsule }
}

// Moves are made in order, except on the tick that a jump lands.
pub spec fn move_number(past: [Delivery]) -> Int {
  if landing(past, :dispatcher, past.size + 1) is some(to) { Int(to) } else { following(past) }
}

pub spec fn following(past: [Delivery]) -> Int {
  if past.size == 0 { 0 } else { past[past.size - 1].at + 1 }
}

pub spec fn capsule_from(move: Move, mail: [i32], past: [Delivery]) -> i32 {
  match move.from {
    :number => move.number
    :inbox => mail.get(letters_taken(past)) else 0
    :unread => i32.wrap(mail.size - letters_taken(past))
    :a => held(past, :a)
    :b => held(past, :b)
    :c => held(past, :c)
    :d => held(past, :d)
    :add_out => next_out_tray(past, :adder)
    :mul_out => next_out_tray(past, :multiplier)
    :less_out => next_out_tray(past, :comparer)
    :fetch_out => next_out_tray(past, :fetcher)
  }
}

pub spec fn letters_taken(past: [Delivery]) -> Int { past.count(sent => sent.move.from == :inbox) }

// A shelf or an in-tray holds the last capsule that was sent to it.
pub spec fn held(past: [Delivery], desk: Target) -> i32 {
  last = past.last() else return 0
  if last.move.to == desk { last.capsule } else { held(past[..past.size - 1], desk) }
}

// A pigeonhole holds the last capsule that was filed while file.in held its number.
pub spec fn filed(past: [Delivery], hole: Int) -> i32 {
  last = past.last() else return 0
  earlier = past[..past.size - 1]
  is_filed_here = last.move.to == :file_go and held(earlier, :file_in) == hole
  if is_filed_here { last.capsule } else { filed(earlier, hole) }
}

// The answer that `sent` starts this clerk on, if it starts him, on the tick after `past`.
pub spec fn started(past: [Delivery], sent: Delivery, clerk: Clerk) -> i32? {
  match (sent.move.to, clerk) {
    (:add_go, :adder) => i32.wrap(Int(held(past, :add_in)) + sent.capsule)
    (:mul_go, :multiplier) => i32.wrap(Int(held(past, :mul_in)) * sent.capsule)
    (:less_go, :comparer) => if held(past, :less_in) < sent.capsule { 1 } else { 0 }
    (:fetch_go, :fetcher) => filed(past, sent.capsule)
    (:jump_go, :dispatcher) => sent.capsule
    (:jump_if, :dispatcher) if sent.capsule != 0 => held(past, :jump_in)
    else => none
  }
}

pub spec fn delay(clerk: Clerk) -> Int {
  match clerk {
    :adder => 2
    :comparer | :dispatcher => 3
    :fetcher => 4
    :multiplier => 5
  }
}

// The answer that lands on this tick is the one that was started exactly a delay earlier. Ticks
// count from 1.
pub spec fn landing(past: [Delivery], clerk: Clerk, tick: Int) -> i32? {
  start = tick - delay(clerk)
  if 1 <= start <= past.size { started(past[..start - 1], past[start - 1], clerk) } else { none }
}

// An out-tray holds the last answer to have landed, up to and including the last tick of `past`.
pub spec fn out_tray(past: [Delivery], clerk: Clerk) -> i32 {
  if past.size == 0 { return 0 }
  earlier = past[..past.size - 1]
  landing(earlier, clerk, past.size) else out_tray(earlier, clerk)
}

// A move sees an answer that lands on its own tick.
pub spec fn next_out_tray(past: [Delivery], clerk: Clerk) -> i32 {
  landing(past, clerk, past.size + 1) else out_tray(past, clerk)
}

// The deliveries that a program makes in this many ticks, if nobody checks its letters. There are
// fewer if it rings the bell or faults sooner.
pub spec fn history(program: [Move], mail: [i32], ticks: Int) -> [Delivery] {
  claim result.size <= max(ticks, 0)

  if ticks <= 0 { return [] }
  past = history(program, mail, ticks - 1)
  if past.size < ticks - 1 or has_rung(past) { return past }
  sent = next(program, mail, past) catch _ { return past }
  past + [sent]
}

pub spec fn has_rung(past: [Delivery]) -> Bool {
  past.size > 0 and past[past.size - 1].move.to == :bell
}

pub spec fn posted(past: [Delivery]) -> [i32] {
  last = past.last() else return []
  earlier = posted(past[..past.size - 1])
  if last.move.to == :outbox { earlier + [last.capsule] } else { earlier }
}

// More ticks take back no letter, and add nothing once the program has stopped.
pub proof fn history_only_grows(program: [Move], mail: [i32], few: Int, many: Int) {
  require 0 <= few <= many

  spec early = history(program, mail, few)
  spec late = history(program, mail, many)
  claim posted(early).is_prefix_of(posted(late))
  claim if early.size < few or has_rung(early) { late == early }

  if few < many { history_only_grows(program, mail, few, many - 1) }
}
