# Nine ticks a letter, with two jumps in the tubes at once. The record is in both a and less.in.
next:   inbox -> b
        b -> less.go
        record -> jump.in
        wait
        less.out -> jump.if
        next -> jump.in
        unread -> jump.if       # This lands whether or not the first jump is taken.
        wait
        wait
        a -> outbox
        0 -> bell

record: b -> less.in
        b -> a
        a -> outbox
        0 -> bell
