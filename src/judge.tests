import random
import ./model
import ./moves { Source, Target }
import ./tracing

const forward = Move { from: :inbox, to: :outbox }
const ring = Move { from: :number, to: :bell }
const idle = Move { from: :number, to: :bin }

fn outcome(program: [Move], mail: Mail, expected: [i32], limit: Limit = 1000) -> Text {
  "{run(program, mail, expected, limit)}"
}

test "a bag is delivered only by exactly the right letters, and then the bell" {
  program = [forward, forward, ring]
  expect outcome(program, [4, 5], [4, 5]) == "delivered in 3 ticks"
  expect outcome(program, [4, 5], [4, 6]) == "on tick 2, letter 2 was 5 and should be 6"
  expect outcome(program, [4, 5], [5, 4]) == "on tick 1, letter 1 was 4 and should be 5"
  expect outcome(program, [4, 5], [4]) == "on tick 2, one letter too many was posted (5)"
  expect outcome(program, [4, 5], [4, 5, 6]) == "on tick 3, the bell rang with 2 of 3 posted"
  expect outcome([forward], [4], [4]) == "on tick 2, there's no move 1, and the bell hasn't rung"
  expect outcome([ring], [], []) == "delivered in 1 tick"
}

test "a fault ends the run" {
  expect outcome([forward, ring], [], [4]) == "on tick 1, move 0 takes a letter from an empty inbox"
  expect outcome([Move { from: :inbox, to: :fetch_go }], [256], [])
    == "on tick 1, move 0 needs pigeonhole 256, which doesn't exist"
}

test "a program that never finishes is cut off" {
  forever = [Move { from: :number, to: :jump_go }, idle, idle]
  expect outcome(forever, [], []) == "still running after 1,000 ticks"
}

test "a program may use the last tick of its limit, and no more" {
  expect outcome([idle, idle, ring], [], [], limit: 3) == "delivered in 3 ticks"
  expect outcome([idle, idle, ring], [], [], limit: 2) == "still running after 2 ticks"
}

test "an open bag takes 10,000 letters, and no more" {
  (size, expected) = each(
    (10_000, "delivered in 10,001 ticks"),
    (10_001, "on tick 10,001, one letter too many was posted (10000)"),
  )

  mail = List.filled_by(size, at => i32(at))
  program = List.filled(size, forward) + [ring]
  (report, kept) = run_watched(program, mail, none, 20_000, (_, _, _) => {})
  expect "{report}" == expected
  expect kept == mail[..10_000]
}

// Purely random moves would fault within a few ticks. So most jumps and pigeonholes here are in
// range, and the program ends by jumping back to its start.
fn lively_program(edit rng: random.Rng) -> List<Move> {
  size = rng.between(1, 60)
  var program = List<Move>()
  while program.size < size {
    to = Target.all[rng.below(Target.all.size)]
    if to == :bell and rng.chance(0.8) { continue }

    from = Source.all[rng.below(Source.all.size)]
    if to is :jump_in | :jump_go and rng.chance(0.9) {
      program.push(Move { from: :number, to, number: i16(rng.below(size)) })
    } else if to is :file_in | :fetch_go and rng.chance(0.9) {
      program.push(Move { from: :number, to, number: i16(rng.below(3) * 255 / 2) })
    } else if from == :number or rng.chance(0.2) {
      program.push(Move { from: :number, to, number: i16.wrap(rng.next()) })
    } else {
      program.push(Move { from, to })
    }
  }

  program + [Move { from: :number, to: :jump_go }, idle, idle]
}

// What a player would read from a line of the trace.
fn read_step(line: Str, program: [Move]) -> model.Step {
  words = line.words().map(word => "{word}")
  [tick, at, capsule] = [0, 1, 5].map(column => words[column].to_int() else panic("not a number"))
    else panic("there are three columns")
  expect words[2..5].join(" ") == "{program[at]}"
  model.Step { tick, at, capsule, landed: words[6..] }
}

// Checks every tick of a run against the model's, and returns what the model did.
fn compare_with_model(program: [Move], mail: Mail) -> model.History {
  limit = 200
  history = model.run(moves.encode(program), mail, limit)
  answer = history.posted.map(letter => i32(letter))

  var steps = List<model.Step>()
  (watched, _) = run_watched(program, mail, answer, limit, (tick, sent, clerks) => {
    steps.push(read_step(tracing.line(tick, sent, clerks), program))
  })

  expect steps == history.steps
  expect watched == match history.stop {
    :bell => Run { ticks: steps.size, ending: :delivered }
    :limit => Run { ticks: limit, ending: :cut_off }
    :no_move(at) => Run { ticks: steps.size + 1, ending: :fault(:no_move(at)) }
    :inbox_empty(at) => Run { ticks: steps.size + 1, ending: :fault(:inbox_empty(at)) }
    :no_pigeonhole(at, number) => Run {
      ticks: steps.size + 1,
      ending: :fault(:no_pigeonhole(at, i32(number))),
    }
  }

  // A second run is the same, though nobody is watching it.
  expect run(program, mail, answer, limit) == watched

  // So is one that isn't told the answer, and finds it.
  var open_steps = List<model.Step>()
  found = run_watched(program, mail, none, limit, (tick, sent, clerks) => {
    open_steps.push(read_step(tracing.line(tick, sent, clerks), program))
  })

  expect found == (watched, answer) and open_steps == steps
  history
}

test "any program runs as it does in the model" (program: List<Move>, mail: Mail) {
  _ = compare_with_model(program, mail)
}

test "long, busy runs match the model's on every tick" {
  set_time_limit(120s)
  var rng = random.new(1), stops = List<model.Stop>(), crowded_ticks = 0
  for _ in 0..1000 {
    mail = List.filled_by(rng.below(40), _ => i32.wrap(rng.next()) >> rng.below(32))
    history = compare_with_model(lively_program(edit rng), mail)
    stops.push(history.stop)
    crowded_ticks += history.steps.count(step => step.landed.size >= 2)
  }

  // The runs reach every way to stop, and many ticks on which several answers land.
  expect stops.count(stop => stop is :bell) >= 50
  expect stops.count(stop => stop is :limit) >= 50
  expect stops.count(stop => stop is :no_move(_)) >= 20
  expect stops.count(stop => stop is :inbox_empty(_)) >= 50
  expect stops.count(stop => stop is :no_pigeonhole(_, _)) >= 20
  expect crowded_ticks >= 500
}
