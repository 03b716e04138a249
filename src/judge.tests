const forward = Move { from: :inbox, to: :outbox }
const ring = Move { from: :number, to: :bell }
const idle = Move { from: :number, to: :bin }

fn outcome(program: [Move], mail: Mail, expected: [i32], limit: Size = 1000) -> Text {
  "{run(program, Bag { mail, expected }, limit)}"
}

test "a bag is delivered only by exactly the right letters, and then the bell" {
  program = [forward, forward, ring]
  expect outcome(program, [4, 5], [4, 5]) == "delivered in 3 ticks"
  expect outcome(program, [4, 5], [4, 6]) == "on tick 2, letter 2 was 5 and should be 6"
  expect outcome(program, [4, 5], [5, 4]) == "on tick 1, letter 1 was 4 and should be 5"
  expect outcome(program, [4, 5], [4]) == "on tick 2, one letter too many was posted (5)"
  expect outcome(program, [4, 5], [4, 5, 6]) == "on tick 3, the bell rang with 2 of 3 posted"
  expect outcome([forward], [4], [4]) == "on tick 2, there's no move 1, and the bell hasn't rung"
  expect outcome([ring], [], []) == "delivered in 1 tick"
}

test "a fault ends the run" {
  expect outcome([forward, ring], [], [4]) == "on tick 1, move 0 takes a letter from an empty inbox"
  expect outcome([Move { from: :inbox, to: :fetch_go }], [256], [])
    == "on tick 1, move 0 needs pigeonhole 256, which doesn't exist"
}

test "a program that never finishes is cut off" {
  forever = [Move { from: :number, to: :jump_go }, idle, idle]
  expect outcome(forever, [], []) == "still running after 1,000 ticks"
}

test "a program may use the last tick of its limit, and no more" {
  expect outcome([idle, idle, ring], [], [], limit: 3) == "delivered in 3 ticks"
  expect outcome([idle, idle, ring], [], [], limit: 2) == "still running after 2 ticks"
}
