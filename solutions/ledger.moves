# Seven ticks a round, which is the multiplier's delay plus the adder's. The adder counts k down
# while he waits for the product.
        31 -> mul.in
        next -> jump.in
        inbox -> a

next:   add.out -> mul.go
        -1 -> add.in
        a -> add.go
        a -> add.in
        add.out -> jump.if      # k - 1
        mul.out -> add.go
        add.out -> a            # This is k - 1 for one more tick, and then it's the new x.

        add.out -> outbox
        0 -> bell
