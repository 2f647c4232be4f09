import episodes {
  Check, Conflict, Explanation, Field, InvalidRules, Outcome, Placement, Rule, Rules, Verdict,
}
import ./repairs { claims, day, repair, repeat_rule }

test "a value with a line break can't print a false line" {
  part = "belt\n  \"repeat\" on p1: chosen"
  history = claims([repeat_rule()], [repair("p1", 0, "pump"), repair("p2", 1, part)])
  explanation = try history.explain("p2")
  expect "{explanation}".lines() == [
    "p2 starts an episode, since no rule applies",
    `  "repeat" on p1: needs "part" to equal the first event's "part", but they're "belt\n  \"repeat\" on p1: chosen" and "pump"`,
  ]

  expect explanation.checks[0].verdict is :unmet(_, found) and found == :values(part, "pump")
}

test "an id with a line break splits neither a placement nor a conflict" {
  var history = claims([repeat_rule()], [])
  report = try history.add(repair("p\n1", 0, "pump"))
  expect "{report.placement}" == `p\n1 starts an episode, since no rule applies`
  expect report.placement.event == "p\n1"

  _ = history.add(repair("p\n1", 0, "belt")) catch conflict {
    expect "{conflict}" == `two different events have the id "p\n1"` and conflict.id == "p\n1"
    return
  }

  expect false
}

test "a quote in a rule's name doesn't end the name" {
  rule = Rule { ..repeat_rule(), name: `6" pipe` }
  _ = Rules.new([rule, rule], day * 30) catch invalid {
    expect "{invalid}" == `two rules are named "6\" pipe"` and invalid == :repeated_name(`6" pipe`)
    return
  }

  expect false
}

test "any explanation has a line for the placement, each check and what it omits" (
  explanation: Explanation,
) {
  lines = "{explanation}".split('\n').list()
  expect lines.size == 1 + explanation.checks.size + Int(explanation.omits_episodes)
  expect lines.all(line => line.bytes.all(byte => byte >= ' '))
}

test "no refusal has a line break, or any other character below the space" (invalid: InvalidRules) {
  expect "{invalid}".bytes.all(byte => byte >= ' ')
}

test "any text is escaped wherever it's printed" (text: Text) { expect_escaped(text) }

test "just quotes, backslashes and the characters below the space are escaped" {
  for code in 0..256 { expect_escaped("a{Char(u8(code))}b") }
  for text in ["", `\n`, "\r\n", `""`, "\u{2028}", "泵"] { expect_escaped(text) }
}

// The text prints just where a plain one does, with the same words and quotes around it.
fn expect_escaped(text: Str) {
  plain = messages("@")
  for n, message in messages(text) {
    expect plain[n].contains("@") and message == plain[n].replace("@", as_in_json(text))
  }
}

// Each form of words that has the caller's text in it, with this text in every place.
fn messages(text: Str) -> List<Text> {
  var printed: List<Text> = [
    "{Conflict { id: text }}",
    "{InvalidRules.repeated_name(text)}",
    "{InvalidRules.negative_duration(text)}",
    "{InvalidRules.limit_without_joining(text)}",
  ]

  var verdicts: List<Verdict> = [:chosen]
  fields: List<Field> = [:new_kind, :new(text), :first(text), :latest(text)]
  for field in fields {
    verdicts.push(:unmet(:one_of(field, [text, text]), :value(text)))
    verdicts.push(:unmet(:none_of(field, [text]), :value(text)))
    verdicts.push(:unmet(:same(field, field), :values(text, text)))
    verdicts.push(:unmet(:different(field, field), :values(text, text)))
  }

  checks = verdicts.map(verdict => Check { rule: text, episode: text, verdict })
  outcomes: List<Outcome> = [:started, :continued, :reopened, :replaced(text)]
  for outcome in outcomes {
    placement = Placement { event: text, episode: text, outcome, rule: text }
    explanation = Explanation {
      placement,
      open_until: Moment.epoch(),
      checks,
      omits_episodes: true,
    }

    printed.extend(["{placement}", "{explanation}"])
  }

  printed
}

fn as_in_json(text: Str) -> Text {
  parts = text.char_list().map(char => match char {
    '"' => `\"`
    '\\' => `\\`
    '\n' => `\n`
    '\r' => `\r`
    '\t' => `\t`
    '\u{8}' => `\b`
    '\u{c}' => `\f`
    _ if char < ' ' => "\\u{Int(char).hex(4)}"
    else => "{char}"
  })

  parts.join("")
}
