# Concert Files for Any Room

An HTTP store of separate sound channels, which serves each piece as one interleaved file for a
venue's loudspeakers.
