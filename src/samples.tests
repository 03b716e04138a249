// The programs and the sheet that several files of tests use.

pub const patient: [u8] = embed "../solutions/postage-patient.moves"
pub const overlapped: [u8] = embed "../solutions/postage-overlapped.moves"

pub const forwarder = "1 -> jump.in\ninbox -> outbox\nunread -> jump.if\nwait\nwait\n0 -> bell"

pub const doubler = """
          next -> jump.in
  next:   inbox -> a
          a -> add.in
          a -> add.go
          unread -> jump.if
          add.out -> outbox
          wait
          0 -> bell
  """

pub const doubles = """
  task: Post each letter doubled: #1 first.
  limit: 100000
  bag: 1 2 3 => 2 4 6
  bag: -5 => -10
  bag: 2147483647 0 => -2 0
  express: 42

  """
