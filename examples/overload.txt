# Every packet to or from e is 2 seconds late, so to e everyone else looks dead.
nodes a b c d e
at 10s slow e by 2s for 2m
run 3m
