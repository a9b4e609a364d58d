fn group(ids: [Int]) -> Group { :only(Set.of(ids.map(id => NodeId(id)))) }

test "a script with every kind of line" {
  text = """
    # A bad day.
    nodes web-1 web-2
    nodes db

    at 1m30s crash db  # with no warning
    at 5s stall web-1,web-2 for 1.5s
    at 0s slow * by 250ms for 1m
    at 10s lose 30% from db to * for 20s
    at 100s start *
    at 110s leave web-2,db
    run 2m
    """
  expect parse(text) == Script {
    names: ["web-1", "web-2", "db"],
    length: 2m,
    faults: [
      Fault { start: 90s, trouble: :crash(group([2])) },
      Fault { start: 5s, trouble: :stall(group([0, 1]), 6.5s) },
      Fault { start: 0s, trouble: :slow(:everyone, 250ms, 1m) },
      Fault { start: 10s, trouble: :lose(30, group([2]), :everyone, 30s) },
      Fault { start: 100s, trouble: :start(:everyone) },
      Fault { start: 110s, trouble: :leave(group([1, 2])) },
    ],
  }
}

// The message for a script whose third line is this one.
fn complaint(line: Str) -> Text {
  _ = parse("nodes a b\r\nrun 1m\r\n{line}") catch e {
    expect e.line == 3
    return e.message
  }

  "accepted"
}

test complaint {
  "crash a"                            => "expected `nodes NAME...`, `run TIME` or `at TIME FAULT`"
  "nodes"                              => "expected `nodes NAME...`, `run TIME` or `at TIME FAULT`"
  "nodes a"                            => "there's already a node named `a`"
  "nodes c,d"                          => "`c,d` isn't a name: use letters, digits, `-`, `_` and `.`"
  "run 2m"                             => "there's already a `run` line"
  "at 5 crash a"                       => "`5` isn't a time, such as 250ms, 1.5s or 2m"
  "at 1s stall a for -1s"              => "`-1s` isn't a time, such as 250ms, 1.5s or 2m"
  "at 1s stall a"                      => "expected `stall NODES for TIME`"
  "at 1s crash a b"                    => "expected `crash NODES`"
  "at 1s slow a for 1s"                => "expected `slow NODES by TIME for TIME`"
  "at 1s lose 5%"                      => "expected `lose N% from NODES to NODES for TIME`"
  "at 1s melt a"                       => "expected `crash`, `leave`, `start`, `stall`, `slow` or `lose`"
  "at 1s crash a,z"                    => "no `nodes` line above names `z`"
  "at 1s lose 101% from a to b for 1s" => "`101%` isn't a whole percentage from 0% to 100%"
  "at 1m crash a"                      => "the run is over before this fault starts"
  "at 1s start"                        => "expected `start NODES`"
  "at 1s start z"                      => "no `nodes` line above names `z`"
  "at 1m start a"                      => "the run is over before this fault starts"
  "at 1s leave a b"                    => "expected `leave NODES`"
  "at 1s leave z"                      => "no `nodes` line above names `z`"
  "at 1m leave a"                      => "the run is over before this fault starts"
  "at 59s crash a"                     => "accepted"
}

test "a script needs nodes and a length" {
  expect parse("run 1m") fails ScriptError { line: none, message: "there's no `nodes` line" }
  expect parse("nodes a") fails ScriptError { line: none, message: "there's no `run` line" }
}
