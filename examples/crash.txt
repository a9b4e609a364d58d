# One of three servers dies.
nodes a b c
at 10s crash c
run 1m
