fn send(number: i16, to: Target) -> Move { Move { from: :number, to, number } }
fn pass(from: Source, to: Target) -> Move { Move { from, to } }

// What each of the first ticks delivers.
fn deliveries(program: [Move], ticks: Size, mail: [i32] = []) -> List<Delivery> {
  var office = Office.new(), made = List<Delivery>()
  for _ in 0..ticks { made.push(office.tick(program, mail)) }
  made
}

// What an out-tray holds on each of the five ticks after these moves.
fn readings(setup: [Move], tray: Source, mail: [i32] = []) -> List<i32> {
  program = setup + List.filled(5, pass(tray, :bin))
  deliveries(program, program.size, mail)[setup.size..].map(sent => sent.capsule)
}

// The moves that are made on the first six ticks, if these are followed by idle ones.
fn path(start: [Move]) -> List<Int> {
  deliveries(start + List.filled(9, send(0, :bin)), 6).map(sent => Int(sent.at))
}

test "each clerk answers after exactly his delay" {
  expect readings([send(6, :add_in), send(7, :add_go)], :add_out) == [0, 13, 13, 13, 13]
  expect readings([send(-6, :less_in), send(7, :less_go)], :less_out) == [0, 0, 1, 1, 1]
  expect readings([send(9, :file_go), send(0, :fetch_go)], :fetch_out) == [0, 0, 0, 9, 9]
  expect readings([send(6, :mul_in), send(7, :mul_go)], :mul_out) == [0, 0, 0, 0, 42]
}

test "a clerk works from what he had when he started" {
  expect readings([send(6, :add_in), send(7, :add_go), send(0, :add_in)], :add_out)[0] == 13
  expect readings([send(9, :file_go), send(0, :fetch_go), send(1, :file_go)], :fetch_out)[4] == 9
}

test "sums and products wrap around at 32 bits" {
  mail = [i32.max_value()]
  expect readings([send(1, :add_in), pass(:inbox, :add_go)], :add_out, mail)[4] == i32.min_value()
  expect readings([send(2, :mul_in), pass(:inbox, :mul_go)], :mul_out, mail)[4] == -2
}

test "two more moves are made before a jump lands, and they can be jumps too" {
  expect path([send(7, :jump_go)]) == [0, 1, 2, 7, 8, 9]
  expect path([send(7, :jump_go), send(4, :jump_go)]) == [0, 1, 2, 7, 4, 5]
  expect path([send(7, :jump_in), send(-1, :jump_if)]) == [0, 1, 2, 3, 7, 8]
  expect path([send(7, :jump_in), send(0, :jump_if)]) == [0, 1, 2, 3, 4, 5]
}

test "the inbox gives each letter once" {
  program = [pass(:unread, :bin), pass(:inbox, :bin), pass(:inbox, :bin), pass(:unread, :bin)]
  expect deliveries(program, 4, [8, 9]).map(sent => sent.capsule) == [2, 8, 9, 0]
  expect deliveries(program, 4, [8]) fails :inbox_empty(2)
}

test "a move or a pigeonhole that doesn't exist is a fault" {
  expect deliveries([], 1) fails :no_move(0)
  expect deliveries([send(-1, :jump_go), send(0, :bin), send(0, :bin)], 4) fails :no_move(-1)
  expect deliveries([send(255, :fetch_go), send(256, :fetch_go)], 2) fails :no_pigeonhole(1, 256)
  expect deliveries([send(-1, :file_in), send(5, :file_go)], 2) fails :no_pigeonhole(1, -1)
}
