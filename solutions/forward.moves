# Three ticks a letter. A jump has to be sent before the letter that might be the last is taken,
# so the adder works out a round ahead how many will be left.
        -1 -> add.in
        unread -> add.go
        -2 -> add.in
        next -> jump.in

next:   add.out -> jump.if
        unread -> add.go
        inbox -> outbox

        0 -> bell
