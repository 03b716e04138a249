import ./listing
import ./model
import ./playing { Plan, play }
import ./reports { text_of }
import ./samples { Step, assembled }
import ./setting { set }
import ./sheets { Draft, DraftBag }

// Sets the bags with their answers and without, and plays them.
fn compare_tail_with_full(bytes: [u8], bags: [Bag], limit: Limit, count: LineCount) {
  var full = "", tail = ""
  answered = bags.map(bag => DraftBag { mail: bag.mail, answer: bag.expected })
  for given in [answered, bags.map(bag => DraftBag { mail: bag.mail })] {
    draft = Draft { task: "t", limit, express: none, bags: given }
    untraced = set(bytes, draft, :off, _ => {})
    expect set(bytes, draft, :full, piece => full.add(text_of(piece))) == untraced
    expect set(bytes, draft, :tail(count), piece => tail.add(text_of(piece))) == untraced
  }

  plan = Plan { bags, express: 10, limit, trace: :full }
  expect play(bytes, plan, piece => full.add(text_of(piece)))
    == play(bytes, Plan { ..plan, trace: :tail(count) }, piece => tail.add(text_of(piece)))
  expect tail == model.keep_last(full, count)
}

test "a tail is the end of the full trace, and changes nothing else" (
  steps: List<Step>,
  first: Bag,
  others: List<Bag>,
  count: LineCount,
) {
  compare_tail_with_full(assembled(steps), [first] + others, 60, count)
}

test "a tail of any length is right for each way that a bag can end" {
  (ending, report) = each(
    ("add.out -> outbox\n0 -> bell", "delivered"),
    ("8 -> outbox", "should be 7"),
    ("7 -> outbox\n7 -> outbox", "too many"),
    ("0 -> bell", "the bell rang"),
    ("wait", "no move"),
    ("inbox -> bin", "empty inbox"),
    ("256 -> fetch.go", "pigeonhole 256"),
    ("2 -> jump.go\nwait\nwait", "still running"),
  )

  program = listing.parse("inbox -> add.go\nwait\n{ending}")
  (bag, limit) = (Bag { mail: [7], expected: [7] }, 10)
  expect "{judge.run(program, bag.mail, bag.expected, limit)}".contains(report)
  for count in 1..=limit + 1 {
    compare_tail_with_full(moves.encode(program), [bag, bag], limit, count)
  }
}
