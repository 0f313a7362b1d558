import ./samples { cut_off, new_engine, range, second }

fn steps(script: [u8]) -> List<Step> {
  var all = List<Step>()
  each_step(script, step => all.push(step))
  all
}

fn mistake(script: [u8]) -> Text {
  _ = steps(script) catch e { return "{e.line}: {e.message}" }
  "no mistake"
}

const block = """
  decide evening
    need battery within 5m
    need grid within 10s  # It changes fast.
    apart 20s
    takes 1.5s
    timeout 2m
    if grid < 180 and battery <= 30.5 then run
    otherwise rest
  end

  """

test "the steps of one line, among comments, blank lines and CR LF" {
  script = "\u{feff}at 1970-01-01T01:01:00+01:00\r\n\n# Dusk\nwait 1m30s\nreading load -0.5\n"
    + "reading iná 3 taken 1970-01-01T00:00:07Z\ncleanup 1d\n"
  expected: List<Step> = [
    :at(second(60)),
    :wait(90s),
    :reading("load", -0.5, none),
    :reading("iná", 3, second(7)),
    :cleanup(24h),
  ]
  expect steps(script) == expected
}

test "what's finer than a microsecond is dropped from a time, and refused in a duration" {
  expect steps("at 1970-01-01T00:00:01.0000009Z\n") == [:at(second(1))]
  expect mistake("wait 1999ns\n") == "1: a duration can't be finer than a microsecond"
}

test "a duration is read exactly, however it's written, or is refused" (
  micros: u32,
  has_more: Bool,
  more: Int,
) {
  nanos = Int(micros) * 1000 + if has_more { more.floor_mod(1000) } else { 0 }
  seconds = "{nanos / 1_000_000_000}.{(nanos % 1_000_000_000).zero_pad(9)}"
  word = each(
    "{nanos}ns",
    "{micros}us{nanos % 1000}ns",
    "{micros}.{(nanos % 1000).zero_pad(3)}us",
    "{seconds}s",
    "+0d{seconds}s",
    "PT{seconds}S",
  )
  if nanos % 1000 == 0 {
    expect steps("wait {word}\n") == [:wait(1us * Int(micros))]
  } else {
    expect mistake("wait {word}\n") == "1: a duration can't be finer than a microsecond"
  }
}

test "a mistake in a step" {
  expect mistake("\nsleep 5s\n")
    == "2: expected at, wait, reading, decide, watch, unwatch or cleanup"
  expect mistake("wait 5 s\n") == "1: expected `wait DURATION`"
  expect mistake("wait -5s\n").starts_with("1: expected a duration")
  expect mistake("{each("at", "at least")} 2027-01-07T18:00:00\n").starts_with("1: expected a time")
  expect mistake("at {each("least", "most 2027-01-07T18:00:00Z")}\n")
    == "1: expected `at TIME` or `at least TIME`"
  expect mistake("reading a {each("NaN", "0.0000001", "1e13")}\n")
    .starts_with("1: expected a number")
  expect mistake("reading a\u{1b} 1\n") == "1: a name can't have a control character"
  expect mistake([255, '\n']) == "1: this line isn't UTF-8"
}

test "a range's times are compared as they're stored, and may be equal" {
  expect steps("cleanup load from 1970-01-01T01:00:05+01:00 to 1970-01-01T00:00:09Z\n")
    == [:cleanup_range(range("load", 5, 9))]
  expect steps("cleanup from from 1970-01-01T00:00:05.0000009Z to 1970-01-01T00:00:05Z\n")
    == [:cleanup_range(range("from", 5, 5))]
}

test "a mistake in a range" {
  noon = "2027-01-07T12:00:00Z"
  expect mistake("cleanup load from 2027-01-07T12:00:00.000001Z to {noon}\n")
    == "1: `from` can't be later than `to`"
  expect mistake("cleanup {each("load from {noon}", "from {noon} to {noon}")}\n")
    == "1: expected `cleanup DURATION` or `cleanup SENSOR from TIME to TIME`"
  expect mistake("cleanup load from {each("5m to {noon}", "{noon} to 5m")}\n")
    .starts_with("1: expected a time")
  expect mistake("cleanup a\u{1b} from {noon} to {noon}\n")
    == "1: a name can't have a control character"
}

test "a decide block" {
  needs: Needs = [Need { sensor: "battery", max_age: 5m }, Need { sensor: "grid", max_age: 10s }]
  conditions: List<Condition> = [
    Condition { sensor: "grid", comparison: :below, limit: 180 },
    Condition { sensor: "battery", comparison: :at_most, limit: 30.5 },
  ]
  policy = Policy { rules: [Rule { action: "run", conditions }], otherwise: "rest" }
  question = Question { name: "evening", demand: Demand { needs, max_apart: 20s }, policy }
  expect steps(block) == [:decide(Plan { question, takes: 1.5s, timeout: 2m })]
  expect mistake("decide a\nneed grid within 1s\ntimeout 0s\notherwise rest\nend\n") == "no mistake"
}

test "`apart` and `takes` are 0s if they're left out" {
  expect steps("decide a\nneed grid within 1s\ntimeout 5s\notherwise rest\nend\n")
      is [:decide(plan)]
    and plan.question.demand.max_apart == 0s
    and plan.takes == 0s
}

fn with_edit(from: Str, to: Str) -> Text { mistake(block.replace(from, to)) }

test "a mistake in a block" {
  expect with_edit("end", "") == "1: this `decide` has no `end`"
  expect with_edit("apart 20s", "") == "9: this `decide` has no `apart DURATION`"
  expect with_edit("timeout 2m", "") == "9: this `decide` has no `timeout DURATION`"
  expect with_edit("otherwise rest", "") == "9: this `decide` has no `otherwise ACTION`"
  expect mistake("decide a\nend\n") == "2: this `decide` has no `need SENSOR within DURATION`"
  expect with_edit("takes 1.5s", "apart 1s") == "5: this `decide` already has `apart`"
  expect with_edit("takes 1.5s", "takes 3m") == "9: this `decide` takes longer than its timeout"
  expect with_edit("need grid", "need battery") == "3: battery is already needed"
  expect with_edit("if grid", "if load") == "7: there's no `need` for load above this line"
  expect with_edit("<=", "=<") == "7: expected <, <=, =, >= or >, but found =<"
  expect with_edit("then run", "then run now") == "7: an action is one word"
  expect with_edit(each("and", "run"), "") == "7: expected `if SENSOR < VALUE and ... then ACTION`"
}

test "a block that's refused is reported at its first line" {
  expect each_step("\n{block}", _ => fail Refusal.name_in_use("evening")) fails Mistake {
    line: 2,
    message: "there's already a decision named evening",
  }
}

type Seconds = Int where 0 <= it <= 5

test "a block is accepted just if it can commit, given new readings as it begins" (
  ages: (Seconds, Seconds),
  takes: Seconds,
  timeout: Seconds,
) {
  head = each("decide a", "watch a\nevery 1m")
  lines = "need battery within {ages.0}s\nneed grid within {ages.1}s\napart 0s\notherwise rest\n"
  block_that_takes = "{head}\ntakes {takes}s\n{lines}timeout {timeout}s\nend\n"

  // To try even a block that's refused, its work is put in after it has been read.
  var step = steps(block_that_takes.replace("takes {takes}s", ""))[0]
  if edit step is :decide(plan) { plan.takes = 1s * takes }
  if edit step is :watch(watch) { watch.plan.takes = 1s * takes }

  var engine = new_engine()
  for one in steps("reading battery 1\nreading grid 1\n") + [step, :wait(10s)] { engine.apply(one) }
  expect (mistake(block_that_takes) == "no mistake") == (engine.store.decisions.size == 1)
}

fn watch_with(lines: Str) -> Text { block.replace("decide evening\n", "watch evening\n{lines}") }

test "a watch has a decide's lines, and its `every` anywhere among them" {
  [:decide(plan)] = steps(block) else panic("it's one block")
  var lines = watch_with("").lines().map(line => "{line}\n")
  lines.insert(each(1..lines.size), "every 2m\n")
  expect steps(lines.join("")) == [:watch(Watch { plan, period: 2m })]
}

test "a mistake in a watch" {
  expect mistake("watch\n") == "1: expected `watch NAME`"
  expect mistake("unwatch a b\n") == "1: expected `unwatch NAME`"
  expect mistake("watch a\nevery 1s\n") == "1: this `watch` has no `end`"
  expect mistake("watch a\nend\n") == "2: this `watch` has no `need SENSOR within DURATION`"
  expect mistake(watch_with("")) == "9: this `watch` has no `every DURATION`"
  expect mistake(watch_with("every\n")) == "2: expected `every DURATION`"
  expect mistake(watch_with("every 0s\n")) == "2: `every` has to be above zero"
  expect mistake(watch_with("every 2m\nevery 2m\n")) == "3: this `watch` already has `every`"
  expect mistake(watch_with("every 119.999999s\n"))
    == "10: this `watch` has an `every` that's below its timeout"
}

test "a watch may hold each action that it gives, once" {
  expect steps(watch_with("hold rest 0s\nevery 2m\nhold run 15m\n")) is [:watch(watch)]
    and watch.holds == Map.of_pairs([("rest", 0s), ("run", 15m)])
  expect mistake(watch_with("hold run\n")) == "2: expected `hold ACTION DURATION`"
  expect mistake(watch_with("hold run 1m\nhold run 1m\n")) == "3: run already has a `hold`"
  expect mistake(watch_with("every 2m\nhold runn 15m\n"))
    == "11: this `watch` holds runn, but never gives it"
}

test "a watch may have one fallback, whose action may be held" {
  after = each(1, 1000)
  expect steps(watch_with("hold idle 1m\nfallback idle after {after}\nevery 2m\n"))
      is [:watch(watch)]
    and watch.fallback == Fallback { action: "idle", after }
}

test "a mistake in a fallback" {
  count = each("0", "1001", "-1", "+1", "1.0", "99999999999999999999")
  expect mistake(watch_with("fallback run after {count}\n"))
    == "2: expected a count from 1 to 1000, but found {count}"
  expect mistake(watch_with("fallback run 3\n")) == "2: expected `fallback ACTION after COUNT`"
  expect mistake(watch_with("fallback run after 1\nfallback rest after 2\n"))
    == "3: this `watch` already has `fallback`"
}

test "a decide can't have a watch's lines" {
  expect with_edit("takes 1.5s", each("every 2m", "hold run 1m", "fallback run after 1"))
    == "5: expected need, apart, takes, timeout, if, otherwise or end"
}

test "a name with a # in it is refused, and isn't cut short" {
  expect with_edit("then run", "then run-generator#2") == "7: a comment needs a space before its #"
}

test "a comment that ends in a lone CR doesn't hide the lines after it" {
  expect mistake("# Dusk\rreading grid 0\r\n")
    == "1: a line has to end in LF or CR LF, and not in CR"
}

test "an action is read just as it's written, or is refused" {
  mark = u8(each(0..128))
  if mark.is_space() { return }  // That would make two words.

  action = "run{Char(mark)}{each("", "2")}"
  script = block.replace("otherwise rest", "otherwise {action}")
  if mark is '!'..='~' and mark != '#' {
    expect steps(script) is [:decide(plan)] and plan.question.policy.otherwise == action
  } else {
    expect mistake(script).starts_with("8: ")
  }
}

table Ending | characters: Str {
  lf         | "\n"
  cr_lf      | "\r\n"
  cr         | "\r"
}

test "however its lines end, each step of a script is read, or the script is refused" (
  lines: List<(Bool, Bool, Ending)>,
) {
  var script = "", count = 0
  for (has_step, has_comment, ending) in lines {
    if has_step { count += 1 }
    script += "{if has_step { "wait 1s" } else { "" }}{if has_comment { " # Dusk" } else { "" }}"
    script += ending.characters
  }

  if mistake(script) == "no mistake" {
    expect steps(script).size == count
  } else {
    expect lines.any(line => line.2 is :cr)
  }
}

test "a cut is reported at its line, and is only missed between two lines outside a block" {
  script = "wait 5s  # iná\n\n{block}reading battery 85\n".replace("\n", each("\n", "\r\n"))
  for size in 1..=script.size {
    part = script.bytes[..size]
    whole_lines = part.count(byte => byte == '\n')
    expect mistake(part)
      == if part.last() != '\n' {
        "{whole_lines + 1}: {cut_off}"
      } else if 3 <= whole_lines < 11 {
        "3: this `decide` has no `end`"
      } else {
        "no mistake"
      }
  }
}

test "a last line with no ending is reported as cut off, whatever it holds" (noise: [u8]) {
  (before, line) = each(("", 1), ("\u{feff}", 1), (block.trim_suffix("end\n"), 9))
  start = each("wait 1s", "end", "# Dusk", " ", "\r", "# Dusk\rreading grid 0\r", "oops")
  expect mistake(concat([before, start])) == "{line}: {cut_off}"
  expect mistake(concat([before, start, noise.replace("\n", "")])) == "{line}: {cut_off}"
}

test "an empty script is whole, with or without a byte-order mark, but not with part of one" {
  expect steps(each("", "\u{feff}", "\u{feff}\n")).is_empty()
  expect mistake("\u{feff}".bytes[..each(1, 2)]) == "1: {cut_off}"
}

test "a mistake or a refusal above a line that's cut off is the one that's reported" {
  expect mistake("wait 5 s\nwait 1") == "1: expected `wait DURATION`"
  expect mistake("decide a\nneed grid\nen") == "2: expected `need SENSOR within DURATION`"
  expect each_step("{block}wait 1", _ => fail Refusal.name_in_use("evening")) fails Mistake {
    line: 1,
    message: "there's already a decision named evening",
  }
}

test "a step whose last line is cut off isn't tried" {
  (text, line) = each(("reading grid 0", 1), (block.trim_end(), 9))
  expect each_step(text, _ => panic("the step was tried")) fails Mistake(found)
    and found == Mistake { line, message: cut_off }
}

test "a damaged script doesn't panic" (position: u16, new_byte: u8?) {
  var script = concat(["at 2027-01-07T18:00:00Z\nreading a 1 taken 2027-01-07T17:00:00Z\n", block])
  index = Int(position) % script.size
  if new_byte is some(byte) { script[index] = byte } else { script.truncate(index) }
  _ = mistake(script)
}
