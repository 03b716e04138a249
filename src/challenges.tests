import ./listing
import ./moves { Move, Target }

fn expected(challenge: Challenge, mail: Mail) -> List<i32>? { challenge.bag(mail)?.expected }

test "each challenge's answer, worked by hand" {
  expect expected(:forward, [3, 0, -4]) == [3, 0, -4]
  expect expected(:postage, [2, 5, -3, 7, 65_536, 65_536]) == [20, -11, 10]
  expect expected(:heaviest, [4, 9, 9, 2]) == [9]
  expect expected(:returns, [5, 0, 7]) == [7, 0, 5]
  expect expected(:ledger, [3]) == [(3 * 31 + 2) * 31 + 1]
}

test "mail that breaks a challenge's rule makes no bag" {
  for challenge in Challenge.all { expect challenge.bag([]) is none }
  expect Challenge.postage.bag([1, 2, 3, 4]) is none
  expect Challenge.postage.bag([1, 2, 3, 4, 5, 6, 7]) is none
  expect Challenge.heaviest.bag([1, -1]) is none
  expect Challenge.returns.bag(List.filled(256, i32(1))) is none
  expect Challenge.ledger.bag([0]) is none
  expect Challenge.ledger.bag([1, 1]) is none
}

test "a challenge has several bags, and they're the same each time" {
  for challenge in Challenge.all {
    expect challenge.bags().size >= 3
    expect challenge.bags() == challenge.bags()
  }
}

// A bag's size, and a number that changes with any of its letters or their order.
fn fingerprint(mail: [i32]) -> (Int, Int) {
  var hash = 0
  for letter in mail {
    hash = (hash * 1_000_003 + letter).floor_mod(1_000_000_000_039)
  }

  (mail.size, hash)
}

fn all_mail(challenge: Challenge) -> List<List<i32>> { challenge.bags().map(bag => bag.mail) }

fn short_mail(challenge: Challenge) -> List<List<i32>> {
  all_mail(challenge).filter(mail => mail.size < 100)
}

// Players compare their times, so a change here is a change to the game.
test "the bags never change" {
  expect Challenge.all.map(challenge => all_mail(challenge).map(mail => Int(mail.size)))
    == [[3, 1, 100, 2], [6, 8, 200], [4, 1, 100, 100, 3, 3, 2, 2], [3, 1, 255, 2], [1, 1, 1, 1]]

  expect short_mail(:forward) == [[3, 0, -4], [2_147_483_647], [-1, 8]]
  expect short_mail(:postage)
    == [[2, 5, 3, 7, 1, 9], [0, 8, -5, 2, 65_536, 65_536, 2_147_483_647, 1]]
  expect short_mail(:heaviest) == [[4, 9, 9, 2], [7], [8, 3, 5], [2, 6, 5], [0, 0], [0, 1]]
  expect short_mail(:returns) == [[5, 0, 7], [-2_147_483_648], [2, -9]]
  expect all_mail(:ledger) == [[3], [1], [5_000_000], [2]]

  expect long_bags(:forward).map(bag => fingerprint(bag.mail)) == [(100, 937_973_346_087)]
  expect long_bags(:postage).map(bag => fingerprint(bag.mail)) == [(200, 426_035_686_734)]
  expect long_bags(:heaviest).map(bag => fingerprint(bag.mail))
    == [(100, 658_337_496_849), (100, 740_395_347_782)]
  expect long_bags(:returns).map(bag => fingerprint(bag.mail)) == [(255, 949_090_585_599)]
}

test "the limits never change" {
  expect Challenge.all.map(challenge => Int(challenge.limit))
    == [100_000, 100_000, 100_000, 100_000, 200_000_000]
}

fn long_bags(challenge: Challenge) -> List<Bag> {
  challenge.bags().filter(bag => bag.mail.size >= 100)
}

fn is_varied(letters: [i32]) -> Bool { 10 * Set.of(letters).size >= 9 * letters.size }

// The tests from here to the solutions say what any new set of bags would have to keep.
test "a long bag's letters and answers are too varied to guess" {
  for challenge in [Challenge.forward, :postage, :heaviest, :returns] {
    expect not long_bags(challenge).is_empty()
    for bag in long_bags(challenge) {
      expect is_varied(bag.mail) and is_varied(bag.expected)

      // Most answers are too large to be a move's number.
      expect 10 * bag.expected.count(letter => i16.of(letter) is none) >= 9 * bag.expected.size
    }
  }
}

test "no two of a challenge's bags have the same answer" {
  for challenge in Challenge.all {
    bags = challenge.bags()
    expect Set.of(bags.map(bag => bag.expected)).size == bags.size
  }
}

// Whether a player who took this for the challenge's task would be found out.
fn catches(challenge: Challenge, mistake: fn([i32]) -> List<i32>) -> Bool {
  challenge.bags().any(bag => mistake(bag.mail) != bag.expected)
}

fn largest(letters: [i32]) -> List<i32> { [letters.max() else 0] }

test "the bags catch the likely mistakes and shortcuts" {
  expect catches(:forward, mail => mail.filter(letter => letter != 0))
  expect catches(:forward, mail => mail.filter(letter => letter >= 0))
  expect catches(:forward, mail => copy mail.first_items(99))

  // Each of these gets every parcel right but for one odd kind.
  for skipped in Oddity.all {
    expect catches(:postage, mail => mail.chunks(2).filter_map(parcel => {
      product = Int(parcel[0]) * parcel[1]
      is_odd = match skipped {
        :zero => product == 0
        :negative => product < 0
        :huge_product => i32.of(product) is none
        :huge_sum => i32.of(product) is not none and i32.of(product + 10) is none
      }

      if is_odd { none } else { i32.wrap(product + 10) }
    }))
  }

  expect catches(:heaviest, mail => largest(mail[1..]))
  expect catches(:heaviest, mail => largest(mail[..max(mail.size - 1, 1)]))
  expect catches(:heaviest, mail => largest(mail.last_items(50)))
  expect catches(:heaviest, mail => mail.filter(letter => letter == mail.max()))

  expect catches(:returns, mail => mail.reversed().filter(letter => letter != 0))
  expect catches(:returns, mail => mail.reversed().filter(letter => letter != i32.min_value()))
  expect catches(:returns, mail => mail.first_items(254).reversed())

  // Only the long bag can catch this one, which is right but for the order of its middle.
  expect catches(:returns, mail => {
    var answer = mail.reversed()
    if answer.size > 3 { answer.swap(answer.size / 2, answer.size / 2 + 1) }
    answer
  })
}

type Oddity = zero | negative | huge_product | huge_sum

// An overlapped loop goes wrong as it starts up, and an unrolled one on an odd or an even count.
test "each challenge has a bag with the least work that it allows, and one with a round more" {
  for (challenge, least, next) in [
    (Challenge.forward, 1, 2),
    (:postage, 6, 8),
    (:heaviest, 1, 2),
    (:returns, 1, 2),
  ] {
    sizes = all_mail(challenge).map(mail => Int(mail.size))
    expect sizes.has(least) and sizes.has(next)
  }

  expect all_mail(:ledger).has([1]) and all_mail(:ledger).has([2])
}

// Only one letter reaches heaviest's answer, so its long bags say little about the others.
test "heaviest catches a letter near either end that's overlooked among several" {
  (is_from_end, distance) = (each(false, true), each(0, 1))
  expect catches(:heaviest, mail => {
    var letters = if is_from_end { mail.reversed() } else { copy mail }
    if letters.size > 2 { _ = letters.remove(distance) }
    largest(letters)
  })
}

test "heaviest catches a comparison with a record that's out of date" {
  lag = each(1, 2, 3)
  expect catches(:heaviest, mail => {
    // records[n] is the record after n letters.
    var records: List<i32> = [0]
    for at, letter in mail {
      records.push(if records[max(at - lag, 0)] < letter { letter } else { records[at] })
    }

    [records[mail.size]]
  })
}

const solutions = embed "../solutions/"

fn solution_text(name: Str) -> Text {
  (_, bytes) =
    solutions.first_where(((file, _)) => file == "{name}.moves") else panic("no such solution")
  bytes.utf8_lossy()
}

fn solution(name: Str) -> List<Move> { listing.parse(solution_text(name)) }

// How long a solution takes over these bags, all of which it has to deliver.
fn ticks_taken(name: Str, challenge: Challenge, bags: [Bag]) -> Int {
  var total = 0
  for bag in bags {
    run = judge.run(solution(name), bag.mail, bag.expected, challenge.limit)
    expect run.ending == :delivered
    total += run.ticks
  }

  total
}

// test/solutions.sh does the same for ledger, whose long bag needs the built program's speed.
test "each express time is that of a solution" {
  for (name, challenge) in [
    ("forward", Challenge.forward),
    ("postage-overlapped", :postage),
    ("heaviest", :heaviest),
    ("returns", :returns),
  ] {
    expect ticks_taken(name, challenge, challenge.bags()) == challenge.express
  }
}

test "postage takes 12 ticks a parcel with patience, and 5 with overlap" (
  parcels: List<(i32, i32)>,
) {
  var mail: List<i32> = [1, 2, 3, 4, 5, 6]
  for (weight, rate) in parcels { mail.extend([weight, rate]) }
  bag = Challenge.postage.bag(mail) else panic("there are three pairs or more")
  expect ticks_taken("postage-patient", :postage, [bag]) == 12 * (parcels.size + 3) + 3
  expect ticks_taken("postage-overlapped", :postage, [bag]) == 5 * (parcels.size + 3) + 2
}

test "ledger takes 7 ticks a round" {
  n = each(1, 2, 3, 1000)
  bag = Challenge.ledger.bag([i32(n)]) else panic("n is at least 1")
  expect ticks_taken("ledger", :ledger, [bag]) == 7 * n + 5
}

test "the other solutions deliver any mail that their challenges allow" (mail: Mail) {
  for challenge in [Challenge.forward, :heaviest, :returns] {
    if challenge.bag(mail) is some(bag) { _ = ticks_taken(challenge.name, challenge, [bag]) }
  }
}

test "the patient solution goes wrong if any one wait is left out" {
  (patient, bag) = (solution("postage-patient"), Challenge.postage.bags()[0])
  for at, move in patient {
    if move.to != :bin { continue }
    hasty = patient[..at] + patient[at + 1..]
    expect judge.run(hasty, bag.mail, bag.expected, 1000).ending != :delivered
  }
}

// The moves, other than waits, that a solution can trade for a wait and still deliver every bag.
fn spare_moves(name: Str, challenge: Challenge) -> List<Text> {
  (program, bags) = (solution(name), challenge.bags())
  var spare = List<Text>()
  for at, move in program {
    if move.to == :bin { continue }
    broken = program[..at] + [Move { from: :number, to: :bin }] + program[at + 1..]
    if bags.all(bag => delivers(broken, bag)) { spare.push("{move}") }
  }

  spare
}

test "a solution that's broken by leaving out a move doesn't get through the bags" {
  expect spare_moves("postage-overlapped", :postage).is_empty()
  expect spare_moves("heaviest", :heaviest).is_empty()
  expect spare_moves("returns", :returns).is_empty()

  // Without these, each round starts again from move 0, which is slower but still right.
  expect spare_moves("forward", :forward) == ["4 -> jump.in"]
  expect spare_moves("postage-patient", :postage) == ["2 -> jump.in"]
}

// The solution with any one move out of place, or with any one desk started at a stray number.
fn slips(name: Str) -> List<List<Move>> {
  program = solution(name)
  var slipped = List<List<Move>>()
  for from, move in program {
    others = program[..from] + program[from + 1..]
    for to in 0..=others.size { slipped.push(others[..to] + [move] + others[to..]) }
  }

  for desk in Target.all {
    for number in [-1, 1, 2] {
      slipped.push(listing.parse("{number} -> {desk.label}\n{solution_text(name)}"))
    }
  }

  slipped
}

// A bag for all mail of up to four letters from 0 to 2, and for one of each size up to twelve.
fn trial_bags(challenge: Challenge) -> List<Bag> {
  var mails = List<Mail>()
  for size in 1..=4 {
    for digits in 0..3.pow(size) {
      mails.push(List.filled_by(size, at => i32(digits / 3.pow(at) % 3)))
    }
  }

  for size in 5..=12 { mails.push(List.filled_by(size, at => i32(at + 1))) }
  mails.filter_map(mail => challenge.bag(mail))
}

// This leaves out ledger, whose long bag needs the built program's speed.
test "a solution with a slip in it gets through the bags only if it's right on all short mail" {
  (name, challenge) = each(
    ("forward", Challenge.forward),
    ("postage-patient", Challenge.postage),
    ("postage-overlapped", Challenge.postage),
    ("heaviest", Challenge.heaviest),
    ("returns", Challenge.returns),
  )

  (bags, others) = (challenge.bags(), trial_bags(challenge))
  for program in slips(name) {
    if not bags.all(bag => delivers(program, bag)) { continue }
    expect others.first_where(bag => not delivers(program, bag)) is none
  }
}

// Whether the bags find out this program, which is wrong on `mail`.
fn finds_out(challenge: Challenge, mail: Mail, text: Str) -> Bool {
  program = listing.parse(text)
  expect not delivers(program, challenge.bag(mail) else panic("the mail follows the rule"))
  not challenge.bags().all(bag => delivers(program, bag))
}

fn delivers(program: [Move], bag: Bag) -> Bool {
  judge.run(program, bag.mail, bag.expected, 5000).ending == :delivered
}

test "heaviest finds out a program that never compares with the first letter" {
  expect finds_out(:heaviest, [9, 4], """
            inbox -> a              # It should go to less.in too.
            next -> jump.in
            unread -> jump.if
            wait
            wait
            a -> outbox
            0 -> bell
    next:   inbox -> b
            b -> less.go
            record -> jump.in
            wait
            less.out -> jump.if
            next -> jump.in
            unread -> jump.if
            wait
            wait
            a -> outbox
            0 -> bell
    record: b -> less.in
            b -> a
            a -> outbox
            0 -> bell
    """)
}

test "heaviest finds out a program that tells the comparer of a record one tick late" {
  expect finds_out(:heaviest, [1, 9, 5], """
    next:   inbox -> b
            b -> less.go
            a -> less.in            # The comparer has already started.
            record -> jump.in
            less.out -> jump.if
            next -> jump.in
            unread -> jump.if
            wait
            wait
            a -> outbox
            0 -> bell
    record: b -> a
            wait
            a -> outbox
            0 -> bell
    """)
}

test "forward finds out a program that reads the adder one tick early" {
  expect finds_out(:forward, [1, 2], """
            -1 -> add.in
            unread -> add.go
            -2 -> add.in
            next -> jump.in
    next:   add.out -> jump.if
            inbox -> outbox
            unread -> add.go        # This lands a tick after it's wanted.
            0 -> bell
    """)
}

test "returns finds out a program that only takes an odd number of letters" {
  expect finds_out(:returns, [1, 2], """
            unread -> a
            1 -> add.in
            1 -> file.in
            odd -> jump.go
            1 -> add.go
            even -> jump.in
    even:   inbox -> file.go        # This might have been the last letter.
            add.out -> file.in
            add.out -> add.go
    odd:    inbox -> file.go
            unread -> jump.if
            add.out -> file.in
            add.out -> add.go
            a -> fetch.go
            -1 -> add.in
            a -> add.go
            fetch -> jump.in
    fetch:  add.out -> fetch.go
            add.out -> jump.if
            add.out -> add.go
            fetch.out -> outbox
            0 -> bell
    """)
}
