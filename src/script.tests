fn group(ids: [Int]) -> Group { :only(Set.of(ids.map(id => NodeId(id)))) }

test "a script with every kind of line" {
  text = """
    # A bad day.
    nodes web-1 web-2
    nodes db

    at 1m30s crash db  # with no warning
    at 5s stall web-1,web-2 for 1.5s
    at 0s slow * by 250ms for 1m
    at 10s lose 30% from db to * for 20s
    at 100s start *
    at 110s leave web-2,db
    timeout 0.5s at health 8,7
    run 2m
    """
  expect parse(text) == Script {
    names: ["web-1", "web-2", "db"],
    length: 2m,
    faults: [
      Fault { at: 90s, effect: :moment(:crash, group([2])) },
      Fault { at: 5s, effect: :spell(:stall(group([0, 1])), 6.5s) },
      Fault { at: 0s, effect: :spell(:slow(:everyone, 250ms), 1m) },
      Fault { at: 10s, effect: :spell(:lose(30, group([2]), :everyone), 30s) },
      Fault { at: 100s, effect: :moment(:start, :everyone) },
      Fault { at: 110s, effect: :moment(:leave, group([1, 2])) },
    ],
    timeouts: Timeouts([none, none, none, none, none, none, none, 500ms, 500ms]),
  }
}

const unknown_line =
  "expected `nodes NAME...`, `run TIME`, `at TIME FAULT` or `timeout TIME at health HEALTHS`"

// The message for a script whose third line is this one.
fn complaint(line: Str) -> Text {
  _ = parse("nodes a b\r\nrun 1m\r\n{line}") catch e {
    expect e.line == 3
    return e.message
  }

  "accepted"
}

test complaint {
  "crash a"                            => unknown_line
  "nodes"                              => unknown_line
  "nodes a"                            => "there's already a node named `a`"
  "nodes c,d"                          => "`c,d` isn't a name: use letters, digits, `-`, `_` and `.`"
  "run 2m"                             => "there's already a `run` line"
  "at 5 crash a"                       => "`5` isn't a time, such as 250ms, 1.5s or 2m"
  "at 1s stall a for -1s"              => "`-1s` isn't a time, such as 250ms, 1.5s or 2m"
  "at 1s stall a"                      => "expected `stall NODES for TIME`"
  "at 1s crash a b"                    => "expected `crash NODES`"
  "at 1s slow a for 1s"                => "expected `slow NODES by TIME for TIME`"
  "at 1s lose 5%"                      => "expected `lose N% from NODES to NODES for TIME`"
  "at 1s melt a"                       => "expected `crash`, `leave`, `start`, `stall`, `slow` or `lose`"
  "at 1s crash a,z"                    => "no `nodes` line above names `z`"
  "at 1s lose 101% from a to b for 1s" => "`101%` isn't a whole percentage from 0% to 100%"
  "at 1m crash a"                      => "the run is over before this fault starts"
  "at 1s start"                        => "expected `start NODES`"
  "at 1s start z"                      => "no `nodes` line above names `z`"
  "at 1m start a"                      => "the run is over before this fault starts"
  "at 1s leave a b"                    => "expected `leave NODES`"
  "at 1s leave z"                      => "no `nodes` line above names `z`"
  "at 1m leave a"                      => "the run is over before this fault starts"
  "at 59s crash a"                     => "accepted"
  "timeout"                            => unknown_line
  "timeout 1s"                         => unknown_line
  "timeout 1s at health"               => unknown_line
  "timeout 1s at level 8"              => unknown_line
  "timeout 1s for health 8"            => unknown_line
  "timeout 1s at health 6, 7"          => unknown_line
  "timeout 300 at health 8"            => "`300` isn't a time, such as 250ms, 1.5s or 2m"
  "timeout 99999us at health *"        => "`99999us` isn't a timeout from 100ms to 3s"
  "timeout 3000001us at health *"      => "`3000001us` isn't a timeout from 100ms to 3s"
  "timeout 100ms at health *"          => "accepted"
  "timeout 3s at health *"             => "accepted"
  "timeout 3s at health 0,0"           => "accepted"
}

test "a script needs nodes and a length" {
  expect parse("run 1m") fails ScriptError { line: none, message: "there's no `nodes` line" }
  expect parse("nodes a") fails ScriptError { line: none, message: "there's no `run` line" }
}

test "a health is a whole number from 0 to 8, and `*` stands alone" {
  (healths, wrong) = each(
    ("9", "9"),
    ("-1", "-1"),
    ("+8", "+8"),
    ("8.0", "8.0"),
    ("8,", ""),
    ("*,8", "*"),
    ("a", "a"),
    ("18446744073709551624", "18446744073709551624"),
  )
  expect complaint("timeout 300ms at health {healths}")
    == "`{wrong}` isn't a health, which is a whole number from 0 to 8"
}

test "timeouts that worse health would shorten are a mistake in the later line that set them" {
  (lines, line, clash) = each(
    ("timeout 1s at health 8", 1, "1s at health 8 and 600ms at health 7"),
    ("\ntimeout 2s at health 0", 2, "2.4s at health 1 and 2s at health 0"),
    ("timeout 1s at health *\ntimeout 2s at health 4", 2, "2s at health 4 and 1s at health 3"),
    ("timeout 2s at health *\ntimeout 1s at health 4", 2, "2s at health 5 and 1s at health 4"),
    ("timeout 1s at health 8\ntimeout 1s at health 0", 1, "1s at health 8 and 600ms at health 7"),
  )
  message = "worse health can't shorten the timeout, but it would be {clash}"
  expect parse("{lines}\nnodes a\nrun 1m") fails ScriptError(e)
    and e == ScriptError { line, message }
}

test "a later line can mend the order of the timeouts, but not a bad line" {
  rest = "\ntimeout 1s at health 6,7,8\nnodes a\nrun 1m"
  expect parse("timeout 3s at health 8" + rest).timeouts.at(8) == 1s
  expect parse("timeout 4s at health 8" + rest) fails ScriptError { line: some(1), .. }
}

// A line's time, in tenths of a second, and its healths, or none for `*`.
data TimeoutLine { tenths: Tenths, healths: Healths? }
type Tenths = Int where 1 <= it <= 30
type Healths = List<Health> where 1 <= it.size <= 4

// A plain model, which looks for the last line that names this health.
fn modeled_timeout(lines: [TimeoutLine], health: Int) -> Duration {
  last = lines.last_where(
    line => line.healths is none or (line.healths is some(list) and list.has(Health(health)))
  )
  if last is some(line) { 100ms * line.tenths } else { 2700ms - 300ms * health }
}

test "any timeout lines give the plain model's timeouts, unless worse health would shorten those" (
  lines: List<TimeoutLine>,
) {
  var text = "nodes a\nrun 1m"
  for TimeoutLine { tenths, healths } in lines {
    named = if healths is some(list) { list.map(health => "{health}").join(",") } else { "*" }
    text += "\ntimeout {tenths * 100}ms at health {named}"
  }

  best_first = List.filled_by(9, lost => modeled_timeout(lines, 8 - lost))
  if best_first.is_sorted() {
    timeouts = parse(text).timeouts
    expect List.filled_by(9, lost => timeouts.at(Health(8 - lost))) == best_first
  } else {
    expect parse(text) fails ScriptError { line: some(_), .. }
  }
}
