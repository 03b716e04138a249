# Five ticks a parcel, with three parcels under way at once.
        inbox -> mul.in
        inbox -> mul.go
        10 -> add.in
        next -> jump.in
        inbox -> mul.in
        inbox -> mul.go
        mul.out -> add.go

next:   inbox -> mul.in
        inbox -> mul.go         # Starts this parcel.
        unread -> jump.if
        mul.out -> add.go       # The product for the parcel before lands on this very tick.
        add.out -> outbox       # The out-tray still has the sum for the one before that.

        add.out -> outbox
        mul.out -> add.go
        wait
        add.out -> outbox
        0 -> bell
