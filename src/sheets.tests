fn written(sheet: Sheet) -> List<u8> {
  var bytes = List<u8>()
  write(sheet, piece => bytes.extend(piece))
  bytes
}

test "a sheet is written with single spaces, and none at the end of a line" {
  bags: List<Bag> = [
    Bag { mail: [1000, -2], expected: [3, 4] },
    Bag { mail: [5], expected: [] },
    Bag { mail: [], expected: [6] },
    Bag { mail: [], expected: [] },
  ]

  expect written(Sheet { task: "Do  it.", limit: 2000, express: 1234, bags }).utf8_lossy() == """
    task: Do  it.
    limit: 2000
    express: 1234
    bag: 1000 -2 => 3 4
    bag: 5 =>
    bag: => 6
    bag: =>

    """
}
