// Reads a script. README.md describes the format.
import time
import ./faults { Effect, Fault, Group, Percent }
import ./health { Health, full_health }
import ./rumor { NodeId }
import ./timeouts { Choices, Timeout, Timeouts, no_choices, usual_timeouts }

// A node's id is its position in `names`.
pub data Script {
  names: List<Text>,
  length: Duration,
  faults: List<Fault>,
  timeouts: Timeouts = usual_timeouts,
}

// `line` is none for something that the whole script lacks.
pub data ScriptError { line: Int?, message: Text }

// What's wrong with the line that's being read.
type Mistake { message: Text }

type Draft {
  ids: Map<Text, NodeId> = Map(),
  length: Duration? = none,
  faults: List<(Int, Fault)> = [],  // Each has its line number.
  choices: Choices = no_choices,
  chosen_on: [Int; full_health + 1] = [0; full_health + 1],  // Each health's last line, or 0.
}

const name_characters =
  ascii_set_where(c => c is 'a'..='z' | 'A'..='Z' | '0'..='9' | '-' | '_' | '.')

pub fn parse(text: Str) -> Script {
  var draft = Draft {}
  for index, line in text.lines() {
    (code, _) = line.cut('#')
    draft.read_line(code.words().list(), index + 1) catch e {
      fail ScriptError { line: index + 1, message: e.message }
    }
  }

  if draft.ids.is_empty() {
    fail ScriptError { line: none, message: "there's no `nodes` line" }
  }

  length = draft.length else fail ScriptError { line: none, message: "there's no `run` line" }
  for (line, fault) in draft.faults {
    if fault.at >= length {
      fail ScriptError { line, message: "the run is over before this fault starts" }
    }
  }

  Script {
    names: draft.ids.keys(),
    length,
    faults: draft.faults.map(each => each.1),
    timeouts: draft.timeouts(),
  }
}

// This waits for the whole script, since a later line can mend what an earlier one left.
fn Draft.timeouts(self) -> Timeouts {
  Timeouts(@choices) catch e {
    fail ScriptError {
      line: max(@chosen_on[e.better], @chosen_on[e.worse]),
      message: "worse health can't shorten the timeout"
        + ", but it would be {e.from} at health {e.better} and {e.to} at health {e.worse}",
    }
  }
}

fn Draft.read_line(edit self, words: [Str], line: Int) {
  match words {
    [] => {}
    ["nodes", _, ..] => for name in words[1..] { @add_node(name) }
    ["run", length] => {
      if @length is not none { fail Mistake { message: "there's already a `run` line" } }
      @length = read_time(length)
    }
    ["at", when, _, ..] => {
      at = read_time(when)
      @faults.push((line, Fault { at, effect: @read_effect(words[2..], at) }))
    }
    ["timeout", length, "at", "health", healths] => {
      timeout = read_timeout(length)
      for health in read_healths(healths) {
        @choices[health] = timeout
        @chosen_on[health] = line
      }
    }
    else => fail Mistake {
      message: "expected `nodes NAME...`, `run TIME`, `at TIME FAULT`"
        + " or `timeout TIME at health HEALTHS`",
    }
  }
}

fn Draft.add_node(edit self, name: Str) {
  if not name.bytes.all(byte => name_characters.has(byte)) {
    fail Mistake { message: "`{name}` isn't a name: use letters, digits, `-`, `_` and `.`" }
  }

  if @ids.has(name) {
    fail Mistake { message: "there's already a node named `{name}`" }
  }

  @ids[name] = NodeId(@ids.size)
}

fn Draft.read_effect(self, words: [Str], at: Duration) -> Effect {
  match words {
    ["crash", nodes] => :moment(:crash, @read_group(nodes))
    ["leave", nodes] => :moment(:leave, @read_group(nodes))
    ["start", nodes] => :moment(:start, @read_group(nodes))
    ["stall", nodes, "for", length] => :spell(:stall(@read_group(nodes)), at + read_time(length))
    ["slow", nodes, "by", lag, "for", length] => {
      :spell(:slow(@read_group(nodes), read_time(lag)), at + read_time(length))
    }
    ["lose", share, "from", from, "to", to, "for", length] => {
      :spell(:lose(read_percent(share), @read_group(from), @read_group(to)), at + read_time(length))
    }
    else => fail Mistake { message: "expected {usage(words[0])}" }
  }
}

table usage(fault: Str) -> Str {
  "crash" => "`crash NODES`"
  "leave" => "`leave NODES`"
  "start" => "`start NODES`"
  "stall" => "`stall NODES for TIME`"
  "slow"  => "`slow NODES by TIME for TIME`"
  "lose"  => "`lose N% from NODES to NODES for TIME`"
  else    => "`crash`, `leave`, `start`, `stall`, `slow` or `lose`"
}

fn Draft.read_group(self, word: Str) -> Group {
  if word == "*" { return :everyone }
  var ids = Set<NodeId>()
  for name in word.split(',') {
    id = @ids.get(name) else fail Mistake { message: "no `nodes` line above names `{name}`" }
    ids.add(id)
  }

  :only(ids)
}

fn read_time(word: Str) -> Duration {
  if time.parse_duration(word) is some(length) and length >= 0s { return length }
  fail Mistake { message: "`{word}` isn't a time, such as 250ms, 1.5s or 2m" }
}

fn read_timeout(word: Str) -> Timeout {
  Timeout.of(read_time(word))
    else fail Mistake { message: "`{word}` isn't a timeout from 100ms to 3s" }
}

fn read_healths(word: Str) -> List<Health> {
  if word == "*" {
    return List.filled_by(full_health + 1, health => Health(health))
  }

  word.split(',').map(read_health)
}

fn read_health(word: Str) -> Health {
  if word.parse_digits(10) is some(number) and Health.of(number) is some(health) { return health }
  fail Mistake { message: "`{word}` isn't a health, which is a whole number from 0 to 8" }
}

fn read_percent(word: Str) -> Percent {
  if word.strip_suffix("%") is some(digits)
      and digits.parse_digits(10) is some(number)
      and Percent.of(number) is some(percent) {
    return percent
  }

  fail Mistake { message: "`{word}` isn't a whole percentage from 0% to 100%" }
}
