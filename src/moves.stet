// The desks, the one instruction, and its encoding.
//
// A program is a series of moves, each of four bytes:
//
//   1 byte   the desk that the capsule leaves
//   1 byte   the desk that it arrives at
//   2 bytes  a signed number, high byte first, if it leaves the desk `number`, and otherwise zeros
must not panic

pub const move_size = 4

// The desks that a capsule can leave.
pub table Source | code: u8 | label: Str  | help: Str {
  number         | 0x00     | "number"    | "the number in the move's last two bytes"
  inbox          | 0x01     | "inbox"     | "takes the next letter"
  unread         | 0x02     | "unread"    | "how many letters are left in the inbox"
  a              | 0x0a     | "a"         | "a shelf"
  b              | 0x0b     | "b"         | "a shelf"
  c              | 0x0c     | "c"         | "a shelf"
  d              | 0x0d     | "d"         | "a shelf"
  add_out        | 0x12     | "add.out"   | "the adder's latest answer"
  mul_out        | 0x22     | "mul.out"   | "the multiplier's latest answer"
  less_out       | 0x32     | "less.out"  | "the comparer's latest answer"
  fetch_out      | 0x42     | "fetch.out" | "the fetcher's latest answer"
}

// The desks that a capsule can arrive at.
pub table Target | code: u8 | label: Str | help: Str {
  outbox         | 0x03     | "outbox"   | "posts the capsule as a letter"
  bin            | 0x04     | "bin"      | "throws the capsule away"
  bell           | 0x05     | "bell"     | "ends the run"
  a              | 0x0a     | "a"        | "a shelf"
  b              | 0x0b     | "b"        | "a shelf"
  c              | 0x0c     | "c"        | "a shelf"
  d              | 0x0d     | "d"        | "a shelf"
  add_in         | 0x10     | "add.in"   | "the adder's in-tray"
  add_go         | 0x11     | "add.go"   | "starts add.in + capsule"
  mul_in         | 0x20     | "mul.in"   | "the multiplier's in-tray"
  mul_go         | 0x21     | "mul.go"   | "starts mul.in * capsule"
  less_in        | 0x30     | "less.in"  | "the comparer's in-tray"
  less_go        | 0x31     | "less.go"  | "starts less.in < capsule, which is 1 or 0"
  fetch_go       | 0x41     | "fetch.go" | "starts fetching from the pigeonhole with this number"
  file_in        | 0x50     | "file.in"  | "the pigeonhole that file.go fills"
  file_go        | 0x51     | "file.go"  | "puts the capsule in pigeonhole file.in, at once"
  jump_in        | 0x60     | "jump.in"  | "the dispatcher's in-tray"
  jump_go        | 0x61     | "jump.go"  | "starts a jump to the move with this number"
  jump_if        | 0x62     | "jump.if"  | "starts a jump to move jump.in, unless the capsule is 0"
}

pub data Move { from: Source, to: Target, number: i16 = 0 } where from == :number or number == 0

pub Move is Shown {
  fn text(self) -> Text {
    if @from == :number { "{@number} -> {@to.label}" } else { "{@from.label} -> {@to.label}" }
  }
}

pub type Program = List<Move> where it.size >= 1

pub type Flaw = no_source(u8) | no_target(u8) | stray_number | incomplete

// Why some bytes aren't a program. Moves are numbered from 0.
pub type Refusal = bad_move(at: Size, flaw: Flaw) | no_moves

pub Refusal is Shown {
  fn text(self) -> Text {
    match self {
      :bad_move(at, flaw) => "move {at}: {flaw.message()}"
      :no_moves => "the program has no moves"
    }
  }
}

fn Flaw.message(self) -> Text {
  match self {
    :no_source(code) => "there's no desk 0x{code.hex(2)} to send from"
    :no_target(code) => "there's no desk 0x{code.hex(2)} to send to"
    :stray_number => "its last two bytes have to be 0 unless it sends a number"
    :incomplete => "it has fewer than {move_size} bytes"
  }
}

pub fn decode(bytes: [u8]) -> Program fails Refusal {
  claim succeeds
    == (bytes.size > 0
      and bytes.size % 4 == 0
      and every at in 0..bytes.size / 4 { is_move(bytes, 4 * at) })

  // Each move is the one that its bytes name.
  claim if succeeds {
    result.size == bytes.size / 4
      and every at in 0..result.size { is_written_at(result[at], bytes, 4 * at) }
  }

  // A refusal says something that's true, and the move that it blames is the first that's at fault.
  claim if fails refusal {
    match refusal {
      :bad_move(blamed, flaw) => has_flaw(bytes, 4 * blamed, flaw)
        and every at in 0..blamed { is_move(bytes, 4 * at) }
      :no_moves => bytes.size == 0
    }
  }

  if bytes.is_empty() { fail :no_moves }

  var program = List<Move>()
  for at in 0..bytes.size / move_size {
    start = at * move_size
    from = Source.all.first_where(desk => desk.code == bytes[start])
      else fail :bad_move(at, :no_source(bytes[start]))
    to = Target.all.first_where(desk => desk.code == bytes[start + 1])
      else fail :bad_move(at, :no_target(bytes[start + 1]))
    number = i16.wrap(bytes.load_be16(start + 2))
    if from != :number and number != 0 { fail :bad_move(at, :stray_number) }
    program.push(Move { from, to, number })
  }

  if bytes.size % move_size != 0 { fail :bad_move(program.size, :incomplete) }
  program
}

// These list the codes again, so that a table that gains or loses one fails the proof. Which desk
// has which code is taken from the tables.
spec fn is_source(code: u8) -> Bool {
  code is 0x00..=0x02 | 0x0a..=0x0d | 0x12 | 0x22 | 0x32 | 0x42
}

spec fn is_target(code: u8) -> Bool {
  code is 0x03..=0x05 | 0x0a..=0x0d | 0x10 | 0x11 | 0x20 | 0x21 | 0x30 | 0x31 | 0x41 | 0x50 | 0x51
    | 0x60..=0x62
}

spec fn has_stray_number(bytes: [u8], start: Int) -> Bool {
  bytes[start] != 0 and (bytes[start + 2] != 0 or bytes[start + 3] != 0)
}

spec fn is_move(bytes: [u8], start: Int) -> Bool {
  is_source(bytes[start]) and is_target(bytes[start + 1]) and not has_stray_number(bytes, start)
}

spec fn has_flaw(bytes: [u8], start: Int, flaw: Flaw) -> Bool {
  is_whole = start + 4 <= bytes.size
  match flaw {
    :no_source(code) => is_whole and code == bytes[start] and not is_source(code)
    :no_target(code) => is_whole and code == bytes[start + 1] and not is_target(code)
    :stray_number => is_whole and has_stray_number(bytes, start)
    :incomplete => start < bytes.size and not is_whole
  }
}

spec fn is_written_at(move: Move, bytes: [u8], start: Int) -> Bool {
  move.from.code == bytes[start]
    and move.to.code == bytes[start + 1]
    and Int(move.number).floor_mod(65_536) == 256 * Int(bytes[start + 2]) + bytes[start + 3]
}

pub fn encode(program: [Move]) -> List<u8> {
  var bytes = List<u8>()
  for move in program {
    bytes.extend([move.from.code, move.to.code])
    bytes.put_be16(u16.wrap(move.number))
  }

  bytes
}
