// Reads a script, whose language README.md describes.
import time
import ./demand { Demand, Need, Needs, Span }
import ./engine { Step }
import ./policy { Comparison, Condition, Policy, Rule }
import ./readings { SensorRange, Value }
import ./refusals { Refusal }
import ./store { Question }
import ./transactions { Plan }
import ./watches { Count, Fallback, Period, Watch }

pub data Mistake { line: Int, message: Text }

// A mistake whose line isn't known yet.
data Invalid { message: Text }

type Block = decide | watch

// A block that hasn't reached its `end`.
type Draft {
  line: Int,
  block: Block,
  name: Text,
  needs: List<Need> = [],
  rules: List<Rule> = [],
  apart: Span? = none,
  takes: Span? = none,
  timeout: Span? = none,
  otherwise: Text? = none,
  period: Period? = none,
  holds: Map<Text, Span> = Map(),
  fallback: Fallback? = none,
}

// A script that's cut off in the middle of a line is never whole.
pub spec fn is_whole(script: [u8]) -> Bool {
  script.is_empty() or script == "\u{feff}".bytes or script.last() == '\n'
}

// Passes each step to `apply`, and stops at the first one that's wrong or is refused.
pub fn each_step(script: [u8], apply: fn(Step) fails Refusal) {
  claim if succeeds { is_whole(script) }

  var draft: Draft? = none, number = 0
  var rest = script.strip_prefix("\u{feff}") else script
  while not rest.is_empty() {
    invariant is_whole(script) == (rest.is_empty() or rest.last() == '\n')

    number += 1
    (line, some(after)) = rest.cut('\n') else fail Mistake {
      line: number,
      message: "this line has no line ending, and may have been cut off",
    }

    rest = after
    first_line = draft?.line else number
    step = read_line(line, number, edit draft) catch e {
      fail Mistake { line: number, message: e.message }
    }

    if step is some(whole) {
      apply(whole) catch e { fail Mistake { line: first_line, message: "{e}" } }
    }
  }

  if draft is some(open) {
    fail Mistake { line: open.line, message: "this `{open.block.name}` has no `end`" }
  }
}

fn invalid(message: Str) -> Invalid { Invalid { message } }

// Refuses a comment that would take part of a word with it, or what looks like another line.
fn without_comment(line: [u8]) -> [u8] {
  if line.trim().has('\r') {
    fail invalid("a line has to end in LF or CR LF, and not in CR")
  }

  (before, comment) = line.cut('#')
  if comment is not none and before.last() is some(byte) and not byte.is_space() {
    fail invalid("a comment needs a space before its #")
  }

  before
}

// Returns the step that this line completes, if any.
fn read_line(line: [u8], number: Int, edit draft: Draft?) -> Step? {
  text = without_comment(line).utf8() else fail invalid("this line isn't UTF-8")
  words = text.words().list()
  if words.is_empty() { return none }

  if edit draft is some(open) {
    if words is not ["end"] {
      open.add(words)
      return none
    }

    step = open.step()
    draft = none
    return step
  }

  match words {
    ["at", "least", when] => :at_least(read_time(when))
    ["at", "least"] => fail malformed_step("at")  // Its time is missing, and `least` isn't one.
    ["at", when] => :at(read_time(when))
    ["wait", span] => :wait(read_span(span))
    ["reading", sensor, value] => :reading(read_name(sensor), read_value(value), none)
    ["reading", sensor, value, "taken", when] =>
      :reading(read_name(sensor), read_value(value), read_time(when))
    ["cleanup", span] => :cleanup(read_span(span))
    ["cleanup", sensor, "from", from, "to", to] =>
      :cleanup_range(read_range(read_name(sensor), read_time(from), read_time(to)))
    ["unwatch", name] => :unwatch(read_name(name))
    ["decide" | "watch", name] => {
      block: Block = if words[0] == "watch" { :watch } else { :decide }
      draft = Draft { line: number, block, name: read_name(name) }
      none
    }
    else => fail malformed_step(words[0])
  }
}

fn malformed_step(word: Str) -> Invalid { invalid("expected {step_form(word)}") }

table step_form(word: Str) -> Str {
  "at"      => "`at TIME` or `at least TIME`"
  "wait"    => "`wait DURATION`"
  "reading" => "`reading SENSOR VALUE` or `reading SENSOR VALUE taken TIME`"
  "cleanup" => "`cleanup DURATION` or `cleanup SENSOR from TIME to TIME`"
  "decide"  => "`decide NAME`"
  "watch"   => "`watch NAME`"
  "unwatch" => "`unwatch NAME`"
  else      => "at, wait, reading, decide, watch, unwatch or cleanup"
}

table clause_form(block: Block, word: Str) -> Str {
  _       | "need"      => "`need SENSOR within DURATION`"
  _       | "apart"     => "`apart DURATION`"
  _       | "takes"     => "`takes DURATION`"
  _       | "timeout"   => "`timeout DURATION`"
  _       | "if"        => "`if SENSOR < VALUE and ... then ACTION`"
  _       | "otherwise" => "`otherwise ACTION`"
  :decide | _           => "need, apart, takes, timeout, if, otherwise or end"
  :watch  | "every"     => "`every DURATION`"
  :watch  | "hold"      => "`hold ACTION DURATION`"
  :watch  | "fallback"  => "`fallback ACTION after COUNT`"
  :watch  | _           => "need, apart, takes, timeout, if, otherwise, every, hold, fallback or end"
}

fn Draft.add(edit self, words: [Str]) {
  match words {
    ["need", sensor, "within", age] => {
      if @has_need(sensor) { fail invalid("{sensor} is already needed") }
      @needs.push(Need { sensor: read_name(sensor), max_age: read_span(age) })
    }
    ["apart", span] => set_once(edit @apart, @block, "apart", read_span(span))
    ["takes", span] => set_once(edit @takes, @block, "takes", read_span(span))
    ["timeout", span] => set_once(edit @timeout, @block, "timeout", read_span(span))
    ["otherwise", action] => set_once(edit @otherwise, @block, "otherwise", read_name(action))
    ["if", ..] => @rules.push(@read_rule(words[1..]))
    ["every", span] if @block is :watch =>
      set_once(edit @period, @block, "every", read_period(span))
    ["hold", action, span] if @block is :watch => {
      if @holds.has(action) { fail invalid("{action} already has a `hold`") }
      @holds[read_name(action)] = read_span(span)
    }
    ["fallback", action, "after", count] if @block is :watch => {
      fallback = Fallback { action: read_name(action), after: read_count(count) }
      set_once(edit @fallback, @block, "fallback", fallback)
    }
    else => fail invalid("expected {clause_form(@block, words[0])}")
  }
}

fn set_once<T>(edit slot: T?, block: Block, keyword: Str, take value: T) {
  if slot is not none { fail invalid("this `{block.name}` already has `{keyword}`") }
  slot = value
}

fn Draft.has_need(self, sensor: Str) -> Bool { @needs.any(need => need.sensor == sensor) }

fn Draft.read_rule(self, words: [Str]) -> Rule {
  var conditions = List<Condition>(), rest = words
  loop {
    [sensor, symbol, limit, "and" | "then", _, ..] =
      rest else fail invalid("expected {clause_form(@block, "if")}")
    conditions.push(@read_condition(sensor, symbol, limit))
    if rest[3..] is ["then", action] { return Rule { action: read_name(action), conditions } }
    if rest[3] == "then" { fail invalid("an action is one word") }
    rest = rest[4..]
  }
}

fn Draft.read_condition(self, sensor: Str, symbol: Str, limit: Str) -> Condition {
  if not @has_need(sensor) {
    fail invalid("there's no `need` for {sensor} above this line")
  }

  comparison = Comparison.all.first_where(comparison => comparison.symbol == symbol)
    else fail invalid("expected <, <=, =, >= or >, but found {symbol}")
  Condition { sensor, comparison, limit: read_value(limit) }
}

fn Draft.step(self) -> Step {
  match @block {
    :decide => :decide(@plan())
    :watch => :watch(@watch())
  }
}

fn Draft.plan(self) -> Plan {
  needs = Needs.of(@needs) else fail @missing("need")
  if needs.size > 1 and @apart is none { fail @missing("apart") }
  timeout = @timeout else fail @missing("timeout")
  otherwise = @otherwise else fail @missing("otherwise")
  takes = @takes else 0s
  if takes > timeout {
    fail invalid("this `{@block.name}` takes longer than its timeout")
  }

  if needs.first_where(need => takes > need.max_age) is some(need) {
    fail invalid("this `{@block.name}` takes longer than its `within` for {need.sensor}")
  }

  demand = Demand { needs, max_apart: @apart else 0s }
  question = Question { name: @name, demand, policy: Policy { rules: @rules, otherwise } }
  Plan { question, takes, timeout }
}

fn Draft.watch(self) -> Watch {
  plan = @plan()
  period = @period else fail @missing("every")
  if period < plan.timeout {
    fail invalid("this `watch` has an `every` that's below its timeout")
  }

  for action, _ in @holds {
    if not @can_give(action) {
      fail invalid("this `watch` holds {action}, but never gives it")
    }
  }

  Watch { plan, period, holds: @holds, fallback: @fallback }
}

fn Draft.can_give(self, action: Text) -> Bool {
  @rules.any(rule => rule.action == action) or @otherwise == action or @fallback?.action == action
}

fn Draft.missing(self, keyword: Str) -> Invalid {
  invalid("this `{@block.name}` has no {clause_form(@block, keyword)}")
}

// Names are printed as they are, so they can't hold what would control a terminal.
fn read_name(word: Str) -> Text {
  for char in word.chars {
    if char.is_unsafe_to_print() { fail invalid("a name can't have a control character") }
  }

  word
}

fn read_time(word: Str) -> Moment {
  time.parse(word)
    else fail invalid("expected a time such as 2027-01-07T18:00:00+01:00, but found {word}")
}

fn read_range(sensor: Text, from: Moment, to: Moment) -> SensorRange {
  if from > to { fail invalid("`from` can't be later than `to`") }
  SensorRange { sensor, from, to }
}

fn read_span(word: Str) -> Span {
  if time.parse_duration(word) is some(duration) and Span.of(duration) is some(span) {
    // The library rounds down, so only whole microseconds are as long with a minus sign.
    if time.parse_duration("-{word.trim_prefix("+").trim_prefix("-")}") == -span { return span }
    fail invalid("a duration can't be finer than a microsecond")
  }

  fail invalid("expected a duration such as 0s, 500ms or 1h30m, but found {word}")
}

fn read_period(word: Str) -> Period {
  Period.of(read_span(word)) else fail invalid("`every` has to be above zero")
}

fn read_count(word: Str) -> Count {
  if word.parse_digits(10) is some(number) and Count.of(number) is some(count) { return count }
  fail invalid("expected a count from 1 to 1000, but found {word}")
}

fn read_value(word: Str) -> Value {
  Value.read(word) else fail invalid(
    "expected a number within 9.2e12 of 0, with up to 6 decimal places, but found {word}"
  )
}
