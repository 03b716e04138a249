# Twelve ticks a parcel. It waits for each clerk to finish before it troubles the next.
        10 -> add.in
        next -> jump.in

next:   inbox -> mul.in
        inbox -> mul.go
        wait
        wait
        wait
        wait
        mul.out -> add.go
        wait
        add.out -> outbox
        unread -> jump.if
        wait
        wait

        0 -> bell
