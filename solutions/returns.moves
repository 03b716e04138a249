# Eight ticks a letter: four to file it in one of the pigeonholes from 1 up, and four to fetch it.
        unread -> a
        1 -> add.in
        1 -> add.go
        1 -> file.in
        file -> jump.in

file:   inbox -> file.go
        unread -> jump.if
        add.out -> file.in
        add.out -> add.go

        a -> fetch.go
        -1 -> add.in
        a -> add.go
        fetch -> jump.in

fetch:  add.out -> fetch.go
        add.out -> jump.if
        add.out -> add.go
        fetch.out -> outbox     # This is still the letter that was asked for a round ago.

        0 -> bell
