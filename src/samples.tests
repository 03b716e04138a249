// The programs and the sheet that several files of tests use.
import ./listing
import ./moves

pub const patient: [u8] = embed "../solutions/postage-patient.moves"
pub const overlapped: [u8] = embed "../solutions/postage-overlapped.moves"

pub const forwarder = "1 -> jump.in\ninbox -> outbox\nunread -> jump.if\nwait\nwait\n0 -> bell"

pub const doubler = """
          next -> jump.in
  next:   inbox -> a
          a -> add.in
          a -> add.go
          unread -> jump.if
          add.out -> outbox
          wait
          0 -> bell
  """

pub const doubles = """
  task: Post each letter doubled: #1 first.
  limit: 100000
  bag: 1 2 3 => 2 4 6
  bag: -5 => -10
  bag: 2147483647 0 => -2 0
  express: 42

  """

// A move of any kind mostly faults at once, so these programs are made of likely ones.
pub table Step | text: Str {
  forward      | "inbox -> outbox"
  add          | "unread -> add.go"
  post_sum     | "add.out -> outbox"
  skip         | "inbox -> add.in"
  repeat       | "unread -> jump.if"
  wait         | "wait"
}

pub fn assembled(steps: [Step]) -> List<u8> {
  moves.encode(listing.parse("{steps.map(step => step.text).join("\n")}\n0 -> bell"))
}
