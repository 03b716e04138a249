// A slow, plain post office, written from the rules. It runs a program's bytes, and shares no code
// or table with the real one.

// `landed` has the answers that came in time for the move, as a trace names them.
pub data Step { tick: Int, at: Int, capsule: Int, landed: List<Text> }

pub type Stop =
  | bell
  | limit
  | no_move(Int)
  | inbox_empty(at: Int)
  | no_pigeonhole(at: Int, number: Int)

pub data History { steps: List<Step>, posted: List<Int>, stop: Stop }

data Promise { tick: Int, desk: Int, answer: Int }

// The model keeps the number of the next move on a desk that no program can name.
const next_move = -1

// The desks that answers land on, in the order that a trace shows them.
const answer_names: List<(Int, Text)> = [
  (0x12, "add.out"),
  (0x32, "less.out"),
  (0x42, "fetch.out"),
  (0x22, "mul.out"),
  (next_move, "jump"),
]

pub fn run(bytes: [u8], mail: [i32], limit: Int) -> History {
  var history = History { steps: [], posted: [], stop: :limit }
  var desks = Map<Int, Int>(), holes = Map<Int, Int>(), promises = List<Promise>()
  var inbox = mail.map(letter => Int(letter))
  for tick in 1..=limit {
    var landed = List<Text>()
    for (desk, name) in answer_names {
      for promise in promises {
        if promise.tick == tick and promise.desk == desk {
          desks[desk] = promise.answer
          landed.push("{name}={promise.answer}")
        }
      }
    }

    at = held(desks, next_move)
    [from, to, high, low] = bytes.slice(4 * at, 4 * at + 4)
      else return History { ..history, stop: :no_move(at) }
    desks[next_move] = at + 1

    if from == 0x01 and inbox.is_empty() { return History { ..history, stop: :inbox_empty(at) } }
    capsule = match from {
      0x00 => signed(256 * Int(high) + low, 16)
      0x01 => inbox.remove(0)
      0x02 => inbox.size
      else => held(desks, from)
    }

    hole = if to == 0x41 { capsule } else { held(desks, 0x50) }
    if to is 0x41 | 0x51 and not (0 <= hole <= 255) {
      return History { ..history, stop: :no_pigeonhole(at, hole) }
    }

    history.steps.push(Step { tick, at, capsule, landed })

    match to {
      0x03 => history.posted.push(capsule)
      0x05 => return History { ..history, stop: :bell }
      0x11 => promises.push(due(tick + 2, 0x12, held(desks, 0x10) + capsule))
      0x21 => promises.push(due(tick + 5, 0x22, held(desks, 0x20) * capsule))
      0x31 => promises.push(due(tick + 3, 0x32, Int(held(desks, 0x30) < capsule)))
      0x41 => promises.push(due(tick + 4, 0x42, held(holes, hole)))
      0x51 => holes[hole] = capsule
      0x61 => promises.push(due(tick + 3, next_move, capsule))
      0x62 => if capsule != 0 { promises.push(due(tick + 3, next_move, held(desks, 0x60))) }
      else => desks[Int(to)] = capsule
    }
  }

  history
}

// Everything starts at 0.
fn held(places: Map<Int, Int>, place: Int) -> Int { places.get(place) else 0 }

fn due(tick: Int, desk: Int, exact: Int) -> Promise {
  Promise { tick, desk, answer: signed(exact, 32) }
}

fn signed(number: Int, bits: Int) -> Int {
  half = 1 << (bits - 1)
  (number + half).floor_mod(2 * half) - half
}

// What `--last` leaves of a report that has full traces.
pub fn keep_last(report: Str, count: Int) -> Text {
  var kept = "", tick_lines = List<Text>()
  for line in report.lines() {
    if line.trim_start()[0].is_digit() {
      tick_lines.push("{line}\n")
    } else {
      kept.add("{tick_lines.last_items(count).join("")}{line}\n")
      tick_lines.clear()
    }
  }

  kept
}
