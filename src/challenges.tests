fn expected(challenge: Challenge, mail: Mail) -> List<i32>? { challenge.bag(mail)?.expected }

test "each challenge's answer, worked by hand" {
  expect expected(:forward, [3, 0, -4]) == [3, 0, -4]
  expect expected(:postage, [2, 5, -3, 7, 65_536, 65_536]) == [20, -11, 10]
  expect expected(:heaviest, [4, 9, 9, 2]) == [9]
  expect expected(:returns, [5, 0, 7]) == [7, 0, 5]
  expect expected(:ledger, [3]) == [(3 * 31 + 2) * 31 + 1]
}

test "mail that breaks a challenge's rule makes no bag" {
  for challenge in Challenge.all { expect challenge.bag([]) is none }
  expect Challenge.postage.bag([1, 2, 3, 4]) is none
  expect Challenge.postage.bag([1, 2, 3, 4, 5, 6, 7]) is none
  expect Challenge.heaviest.bag([1, -1]) is none
  expect Challenge.returns.bag(List.filled(256, i32(1))) is none
  expect Challenge.ledger.bag([0]) is none
  expect Challenge.ledger.bag([1, 1]) is none
}

test "a challenge has several bags, and they're the same each time" {
  for challenge in Challenge.all {
    expect challenge.bags().size >= 3
    expect challenge.bags() == challenge.bags()
  }
}
