import ./complaints

test "the encoding, worked by hand" {
  bytes: List<u8> = [0x00, 0x10, 0xff, 0xfe, 0x01, 0x11, 0, 0, 0x00, 0x61, 0x01, 0x02]
  program = decode(bytes)
  expect program.map(move => "{move}") == ["-2 -> add.in", "inbox -> add.go", "258 -> jump.go"]
  expect encode(program) == bytes
}

test "decoding undoes encoding" (program: List<Move>) {
  if program.is_empty() {
    expect decode(encode(program)) fails :no_moves
  } else {
    expect decode(encode(program)) == program
  }
}

fn complaint(bytes: [u8]) -> Text { complaints.of(() => decode(bytes)) }

test "a refusal says which move is at fault, and why" {
  expect complaint([0, 5, 0, 0, 0x99, 5, 0, 0]) == "move 1: there's no desk 0x99 to send from"
  expect complaint([0, 0xff, 0, 0]) == "move 0: there's no desk 0xff to send to"
  expect complaint([1, 3, 0, 1])
    == "move 0: its last two bytes have to be 0 unless it sends a number"
  expect complaint([0]) == "move 0: it has fewer than 4 bytes"
  expect complaint([0, 5, 0, 0, 1]) == "move 1: it has fewer than 4 bytes"
}

test "a tube only runs one way" {
  expect complaint([0x03, 0x04, 0, 0]) == "move 0: there's no desk 0x03 to send from"
  expect complaint([0x00, 0x12, 0, 0]) == "move 0: there's no desk 0x12 to send to"
}
