// Reads a script. README.md describes the format.
import time
import ./faults { Fault, Group, Percent, Trouble }
import ./rumor { NodeId }

// A node's id is its position in `names`.
pub data Script { names: List<Text>, length: Duration, faults: List<Fault> }

// `line` is none for something that the whole script lacks.
pub data ScriptError { line: Int?, message: Text }

// What's wrong with the line that's being read.
type Mistake { message: Text }

type Draft {
  ids: Map<Text, NodeId> = Map(),
  length: Duration? = none,
  faults: List<(Int, Fault)> = [],  // Each has its line number.
}

const name_characters =
  ascii_set_where(c => c is 'a'..='z' | 'A'..='Z' | '0'..='9' | '-' | '_' | '.')

pub fn parse(text: Str) -> Script {
  var draft = Draft {}
  for index, line in text.lines() {
    (code, _) = line.cut('#')
    draft.read_line(code.words().list(), index + 1) catch e {
      fail ScriptError { line: index + 1, message: e.message }
    }
  }

  if draft.ids.is_empty() {
    fail ScriptError { line: none, message: "there's no `nodes` line" }
  }

  length = draft.length else fail ScriptError { line: none, message: "there's no `run` line" }
  for (line, fault) in draft.faults {
    if fault.start >= length {
      fail ScriptError { line, message: "the run is over before this fault starts" }
    }
  }

  Script { names: draft.ids.keys(), length, faults: draft.faults.map(each => each.1) }
}

fn Draft.read_line(edit self, words: [Str], line: Int) {
  match words {
    [] => {}
    ["nodes", _, ..] => for name in words[1..] { @add_node(name) }
    ["run", length] => {
      if @length is not none { fail Mistake { message: "there's already a `run` line" } }
      @length = read_time(length)
    }
    ["at", at, _, ..] => {
      start = read_time(at)
      @faults.push((line, Fault { start, trouble: @read_trouble(words[2..], start) }))
    }
    else => fail Mistake { message: "expected `nodes NAME...`, `run TIME` or `at TIME FAULT`" }
  }
}

fn Draft.add_node(edit self, name: Str) {
  if not name.bytes.all(byte => name_characters.has(byte)) {
    fail Mistake { message: "`{name}` isn't a name: use letters, digits, `-`, `_` and `.`" }
  }

  if @ids.has(name) {
    fail Mistake { message: "there's already a node named `{name}`" }
  }

  @ids[name] = NodeId(@ids.size)
}

fn Draft.read_trouble(self, words: [Str], start: Duration) -> Trouble {
  match words {
    ["crash", nodes] => :crash(@read_group(nodes))
    ["leave", nodes] => :leave(@read_group(nodes))
    ["start", nodes] => :start(@read_group(nodes))
    ["stall", nodes, "for", length] => :stall(@read_group(nodes), start + read_time(length))
    ["slow", nodes, "by", lag, "for", length] => {
      :slow(@read_group(nodes), read_time(lag), start + read_time(length))
    }
    ["lose", share, "from", from, "to", to, "for", length] => {
      :lose(read_percent(share), @read_group(from), @read_group(to), start + read_time(length))
    }
    else => fail Mistake { message: "expected {usage(words[0])}" }
  }
}

table usage(fault: Str) -> Str {
  "crash" => "`crash NODES`"
  "leave" => "`leave NODES`"
  "start" => "`start NODES`"
  "stall" => "`stall NODES for TIME`"
  "slow"  => "`slow NODES by TIME for TIME`"
  "lose"  => "`lose N% from NODES to NODES for TIME`"
  else    => "`crash`, `leave`, `start`, `stall`, `slow` or `lose`"
}

fn Draft.read_group(self, word: Str) -> Group {
  if word == "*" { return :everyone }
  var ids = Set<NodeId>()
  for name in word.split(',') {
    id = @ids.get(name) else fail Mistake { message: "no `nodes` line above names `{name}`" }
    ids.add(id)
  }

  :only(ids)
}

fn read_time(word: Str) -> Duration {
  if time.parse_duration(word) is some(length) and length >= 0s { return length }
  fail Mistake { message: "`{word}` isn't a time, such as 250ms, 1.5s or 2m" }
}

fn read_percent(word: Str) -> Percent {
  if word.strip_suffix("%") is some(digits)
      and digits.parse_digits(10) is some(number)
      and Percent.of(number) is some(percent) {
    return percent
  }

  fail Mistake { message: "`{word}` isn't a whole percentage from 0% to 100%" }
}
