import ./listing
import ./moves { Move }

fn expected(challenge: Challenge, mail: Mail) -> List<i32>? { challenge.bag(mail)?.expected }

test "each challenge's answer, worked by hand" {
  expect expected(:forward, [3, 0, -4]) == [3, 0, -4]
  expect expected(:postage, [2, 5, -3, 7, 65_536, 65_536]) == [20, -11, 10]
  expect expected(:heaviest, [4, 9, 9, 2]) == [9]
  expect expected(:returns, [5, 0, 7]) == [7, 0, 5]
  expect expected(:ledger, [3]) == [(3 * 31 + 2) * 31 + 1]
}

test "mail that breaks a challenge's rule makes no bag" {
  for challenge in Challenge.all { expect challenge.bag([]) is none }
  expect Challenge.postage.bag([1, 2, 3, 4]) is none
  expect Challenge.postage.bag([1, 2, 3, 4, 5, 6, 7]) is none
  expect Challenge.heaviest.bag([1, -1]) is none
  expect Challenge.returns.bag(List.filled(256, i32(1))) is none
  expect Challenge.ledger.bag([0]) is none
  expect Challenge.ledger.bag([1, 1]) is none
}

test "a challenge has several bags, and they're the same each time" {
  for challenge in Challenge.all {
    expect challenge.bags().size >= 3
    expect challenge.bags() == challenge.bags()
  }
}

const solutions = embed "../solutions/"

fn solution(name: Str) -> List<Move> {
  (_, bytes) =
    solutions.first_where(((file, _)) => file == "{name}.moves") else panic("no such solution")
  listing.parse(bytes.utf8_lossy())
}

// How long a solution takes over these bags, all of which it has to deliver.
fn ticks_taken(name: Str, challenge: Challenge, bags: [Bag]) -> Int {
  var total = 0
  for bag in bags {
    run = judge.run(solution(name), bag, challenge.limit)
    expect run.ending == :delivered
    total += run.ticks
  }

  total
}

// test/run.sh does the same for ledger, whose last bag needs the built program's speed.
test "each express time is that of a solution" {
  for (name, challenge) in [
    ("forward", Challenge.forward),
    ("postage-overlapped", :postage),
    ("heaviest", :heaviest),
    ("returns", :returns),
  ] {
    expect ticks_taken(name, challenge, challenge.bags()) == challenge.express
  }
}

test "postage takes 12 ticks a parcel with patience, and 5 with overlap" (
  parcels: List<(i32, i32)>,
) {
  var mail: List<i32> = [1, 2, 3, 4, 5, 6]
  for (weight, rate) in parcels { mail.extend([weight, rate]) }
  bag = Challenge.postage.bag(mail) else panic("there are three pairs or more")
  expect ticks_taken("postage-patient", :postage, [bag]) == 12 * (parcels.size + 3) + 3
  expect ticks_taken("postage-overlapped", :postage, [bag]) == 5 * (parcels.size + 3) + 2
}

test "ledger takes 7 ticks a round" {
  n = each(1, 2, 3, 1000)
  bag = Challenge.ledger.bag([i32(n)]) else panic("n is at least 1")
  expect ticks_taken("ledger", :ledger, [bag]) == 7 * n + 5
}

test "the other solutions deliver any mail that their challenges allow" (mail: Mail) {
  for challenge in [Challenge.forward, :heaviest, :returns] {
    if challenge.bag(mail) is some(bag) { _ = ticks_taken(challenge.name, challenge, [bag]) }
  }
}

test "the patient solution goes wrong if any one wait is left out" {
  patient = solution("postage-patient")
  for at, move in patient {
    if move.to != :bin { continue }
    hasty = patient[..at] + patient[at + 1..]
    expect judge.run(hasty, Challenge.postage.bags()[0], 1000).ending != :delivered
  }
}
