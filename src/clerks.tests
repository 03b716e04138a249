// What the clerk's out-tray holds on each of the next six ticks.
fn watch(edit clerks: Clerks, clerk: Clerk) -> List<i32> {
  var seen = List<i32>()
  for _ in 0..6 {
    clerks.advance()
    seen.push(clerks.out_tray(clerk))
  }

  seen
}

test "an out-tray holds the old answer until the new one is due" {
  var clerks = Clerks.new()
  clerks.promise(:multiplier, 7)
  expect watch(edit clerks, :multiplier) == [0, 0, 0, 0, 7, 7]
  clerks.promise(:multiplier, 9)
  expect watch(edit clerks, :multiplier) == [7, 7, 7, 7, 9, 9]
}

test "a busy clerk takes more work, and each answer lands in turn" {
  var clerks = Clerks.new()
  clerks.promise(:fetcher, 1)
  clerks.advance()
  clerks.promise(:fetcher, 2)
  clerks.advance()
  clerks.promise(:fetcher, 3)
  expect watch(edit clerks, :fetcher) == [0, 1, 2, 3, 3, 3]
}

test "four answers can land on the same tick" {
  busy = [Clerk.multiplier, :fetcher, :comparer, :adder]
  var clerks = Clerks.new()
  for at, clerk in busy {
    clerks.advance()
    clerks.promise(clerk, i32(at + 1))
  }

  clerks.advance()
  expect busy.map(clerk => clerks.out_tray(clerk)) == [0, 0, 0, 0]
  clerks.advance()
  expect busy.map(clerk => clerks.out_tray(clerk)) == [1, 2, 3, 4]
  expect Clerk.all.filter(clerk => clerks.has_landed(clerk)).size == 4
}
