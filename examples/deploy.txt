# Each server in turn says goodbye, and is back 20 seconds later.
nodes a b c
at 10s leave a
at 30s start a
at 40s leave b
at 60s start b
at 70s leave c
at 90s start c
run 2m
