import ./complaints

test "labels, comments, blank lines and wait" {
  text = """
    # Skips a move.
            end -> jump.go  # a later label: 3

    again:  wait
            again->a
    end:
            inbox -> outbox
    """
  expect parse(text).map(move => "{move}")
    == ["3 -> jump.go", "0 -> bin", "1 -> a", "inbox -> outbox"]
}

test "a printed program reads back the same" (program: List<Move>) {
  text = program.map(move => "{move}").join("\n")
  if program.is_empty() {
    expect parse(text) fails :no_moves
  } else {
    expect parse(text) == program
  }
}

fn complaint(text: Str) -> Text { complaints.of(() => parse(text)) }

test complaint {
  "wait\n\ninbox outbox"       => "line 3: expected FROM -> TO, or wait"
  "1 -> divide.go"             => "line 1: there's no desk 'divide.go' to send to"
  "outbox -> a"                => "line 1: 'outbox' isn't a number, a label or a desk to send from"
  "number -> a"                => "line 1: 'number' isn't a number, a label or a desk to send from"
  "-32768 -> a\n32767 -> a"    => "accepted"
  "32768 -> a"                 => "line 1: 32768 isn't between -32768 and 32767"
  "99999999999999999999 -> a"  => "line 1: 99999999999999999999 isn't between -32768 and 32767"
  "+99999999999999999999 -> a" => "line 1: +99999999999999999999 isn't between -32768 and 32767"
  "\u{feff}wait"               => "accepted"
  "step_2: step_2 -> a"        => "accepted"
  "x.y: wait"                  => "line 1: 'x.y' can't be a label, which is a word that isn't a desk's name"
  "x: wait\nx: wait"           => "line 2: there's already a label 'x'"
  "a: wait"                    => "line 1: 'a' can't be a label, which is a word that isn't a desk's name"
  "7: wait"                    => "line 1: '7' can't be a label, which is a word that isn't a desk's name"
  ": wait"                     => "line 1: '' can't be a label, which is a word that isn't a desk's name"
}

test "a label has to fit in a move" {
  expect complaint("far -> jump.go\n" + "wait\n".repeat(32_767) + "far: wait")
    == "line 1: far isn't between -32768 and 32767"
}

test "a number of any length and sign is either read or said to be out of range" (number: i16) {
  (sign, zeros) = (each("", "+", "-"), each(0, 1, 5, 19, 40))
  size = Int(number).abs()
  word = "{sign}{size}{"0".repeat(zeros)}"

  // Five zeros put any number but 0 out of range, so more make no difference.
  value = (if sign == "-" { -size } else { size }) * 10.pow(min(zeros, 5))
  if -32_768 <= value <= 32_767 {
    expect parse("{word} -> a").map(move => Int(move.number)) == [value]
  } else {
    expect complaint("{word} -> a") == "line 1: {word} isn't between -32768 and 32767"
  }
}

// Players keep their programs as bytes. The proofs take each desk's name and byte from the tables.
test "every desk's name has its byte" {
  shelves = [("a", 0x0a), ("b", 0x0b), ("c", 0x0c), ("d", 0x0d)]
  sources = [
    ("0", 0x00),
    ("inbox", 0x01),
    ("unread", 0x02),
    ("add.out", 0x12),
    ("mul.out", 0x22),
    ("less.out", 0x32),
    ("fetch.out", 0x42),
  ]

  targets = [
    ("outbox", 0x03),
    ("bin", 0x04),
    ("bell", 0x05),
    ("add.in", 0x10),
    ("add.go", 0x11),
    ("mul.in", 0x20),
    ("mul.go", 0x21),
    ("less.in", 0x30),
    ("less.go", 0x31),
    ("fetch.go", 0x41),
    ("file.in", 0x50),
    ("file.go", 0x51),
    ("jump.in", 0x60),
    ("jump.go", 0x61),
    ("jump.if", 0x62),
  ]

  for (source, from) in sources[..] + shelves[..] {
    for (target, to) in targets[..] + shelves[..] {
      expect moves.encode(parse("{source} -> {target}")) == [u8(from), u8(to), 0, 0]
    }
  }
}
