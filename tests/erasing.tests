import episodes { BatchReport, Conflict, Event, History, Placement, Record, Rule }
import random
import ./expected { expect_only_standing_count }
import ./model
import ./repairs {
  claims, continues, day, on_day, pump, repair, repeat_rule, starts, swap_on, swap_rule,
}
import ./worlds { World }

const largest = 9_223_372_036_854_775_807

fn two_claims() -> History {
  claims([repeat_rule()], [pump("r1", 0), pump("r2", 25), pump("r3", 100)])
}

test "an episode that's over leaves only withdrawals" {
  var history = two_claims()
  expect "{try history.explain("r3")}".contains("r1")
  expect history.erase(on_day(56)) == ["r1"] and history.size() == 1
  for id in ["r1", "r2"] {
    expect history.event(id) is none and history.placement(id) is none
    expect history.explain(id) is none and history.episode(id) is none
  }

  expect history.open_at(on_day(30)).is_empty()
  expect history.records()
    == [:withdrawal("r1", largest), :withdrawal("r2", largest), :event(pump("r3", 100))]
  expect history.placement("r3") == starts("r3")
  expect history.episode("r3")?.open_until == on_day(130)
  expect not "{try history.explain("r3")}".contains("r1")
}

test "an episode is kept through the last instant of its window, and is erased only once" {
  var history = two_claims()
  expect history.erase(on_day(55)).is_empty()
  expect history.records() == two_claims().records()
  expect history.episodes() == two_claims().episodes()

  expect history.erase(on_day(131)) == ["r1", "r3"] and history.size() == 0
  expect history.erase(on_day(131)).is_empty()
  expect history.records() == ["r1", "r2", "r3"].map(id => Record.withdrawal(id, largest))
}

test "an episode that isn't over is kept whole, however old its first event is" {
  events: List<Event> = [pump("r1", 0), repair("b1", 5, "belt"), pump("r2", 25), pump("r3", 50)]
  var history = claims([repeat_rule()], events)
  expect history.erase(on_day(40)) == ["b1"]
  episode = try history.episode("r1")
  expect episode.events == ["r1", "r2", "r3"] and episode.open_until == on_day(80)
}

test "resending an erased event changes nothing" {
  var history = two_claims()
  _ = history.erase(on_day(56))
  saved = history.records()
  expect history.add(pump("r2", 25)) is none
  expect history.apply([:event(pump("r1", 0)), :event(pump("r2", 25))]) == BatchReport {}
  expect history.apply([:event(pump("r2", 25, each(1, 2, largest - 1)))]) == BatchReport {}
  expect history.apply([:withdrawal("r2", largest)]) == BatchReport {}
  expect history.records() == saved
}

test "a correction of an erased event doesn't hold up the rest of its batch" {
  var history = two_claims()
  _ = history.erase(on_day(56))
  expect history.apply([:event(pump("r2", 26, 1)), :event(pump("r4", 110))])
    == BatchReport { added: [continues("r4", "r3")], altered: ["r3"] }
}

test "an erased claim isn't billed again when it's corrected, even after restoring" {
  var history = two_claims()
  _ = history.erase(on_day(56))
  saved = history.records()
  if each(false, true) {
    history = claims([repeat_rule()], [])
    _ = history.apply(saved)
  }

  expect history.apply([:event(pump("r1", 0, 2))]) == BatchReport {}
  expect history.add(pump("r1", 0, 2)) is none
  expect history.apply([:withdrawal("r2", 3)]) == BatchReport {}
  expect history.apply([:event(pump("r1", 0, largest))]) fails Conflict { id: "r1" }
  expect history.add(pump("r1", 0, largest)) fails Conflict { id: "r1" }
  expect history.records() == saved
  expect history.add(pump("r9", 10))?.placement == starts("r9")
}

test "a second copy reports an erasure as withdrawn and dissolved, unless it has erased too" {
  var first = two_claims(), second = two_claims()
  _ = first.erase(on_day(56))
  expect second.apply(first.records())
    == BatchReport { withdrawn: [starts("r1"), continues("r2", "r1")], dissolved: ["r1"] }

  second = two_claims()
  _ = second.erase(on_day(56))
  expect second.apply(first.records()) == BatchReport {}
}

test "a withdrawal that earlier erasing left keeps its revision, so a higher one restores it" {
  var history = claims([repeat_rule()], [])
  _ = history.apply([:withdrawal("r1", 1), :event(pump("r3", 100))])
  expect history.erase(on_day(56)).is_empty() and history.record("r1") == :withdrawal("r1", 1)
  expect history.apply([:event(pump("r1", 0, 2))])
    == BatchReport { added: [starts("r1")], created: ["r1"] }
}

test "an episode that's reopened after the cutoff is kept, but an erased one can't be reopened" {
  relapse = Rule { ..repeat_rule(), name: "relapse", action: :reopens(day * 60, day * 30) }
  var history = claims([repeat_rule(), relapse], [pump("r1", 0), pump("r2", 25), pump("r3", 100)])
  expect history.placement("r3")?.outcome == :reopened
  expect history.erase(on_day(70)).is_empty() and history.size() == 3

  history = claims([repeat_rule(), relapse], [pump("r1", 0), pump("r2", 25)])
  expect history.erase(on_day(70)) == ["r1"]
  expect history.add(pump("r3", 100))?.placement == starts("r3")
}

test "a withdrawal is at the largest revision whatever its event had, and those that stand are left alone" {
  var history = claims([repeat_rule()], [pump("r1", 0, 4), pump("r3", 100)])
  _ = history.apply([:withdrawal("r2", 2)])
  expect history.erase(on_day(31)) == ["r1"]
  expect history.records()
    == [:withdrawal("r1", largest), :withdrawal("r2", 2), :event(pump("r3", 100))]
}

test "the cutoff isn't remembered" {
  var history = two_claims()
  _ = history.erase(on_day(56))
  expect history.add(pump("r0", 10))?.placement == starts("r0")
}

test "an episode that an event closed is over just after that event" {
  done = Rule { ..repeat_rule(), action: :continues(:closes) }
  var history = claims([done], [pump("r1", 0), pump("r2", 5)])
  expect history.erase(on_day(5)).is_empty()
  expect history.erase(on_day(5) + 1us) == ["r1"]
}

test "an event with the largest revision can't be withdrawn, so its episode is kept" {
  var history =
    claims([repeat_rule()], [pump("r1", 0), pump("r2", 25, largest), pump("r3", 100, largest - 1)])

  expect history.erase(on_day(200)) == ["r3"]
  expect history.records()
    == [:event(pump("r1", 0)), :event(pump("r2", 25, largest)), :withdrawal("r3", largest)]
}

// It also replaces an episode that closed up to 60 days ago, and its own lasts only 10.
fn short_swap_rule() -> Rule {
  Rule { ..swap_rule(), action: :replaces(day * 60, day * 10) }
}

test "replaced episodes are kept until the last of their replacements is over" {
  events: List<Event> = [
    repair("b1", -50, "belt"),
    pump("r1", 0),
    swap_on("s1", 5),
    swap_on("s2", 70),
  ]
  var history = claims([short_swap_rule()], events)
  before = history.episodes()
  expect history.erase(on_day(each(40, 70, 80))) == ["b1"] and history.episodes() == before[1..]
  expect history.placement("s2")?.outcome == :replaced("s1")
  expect history.erase(on_day(81)) == ["r1", "s1", "s2"]
}

test "a replaced episode is over even if its window hasn't run out" {
  var history = claims([short_swap_rule()], [pump("r1", 0), swap_on("s1", 5)])
  expect history.erase(on_day(16)) == ["r1", "s1"]
}

// A visit starts an episode of its own, by this rule only if some episode is open.
fn visit_rule() -> Rule {
  Rule {
    name: "visit",
    action: :starts(day * 60),
    when: [:one_of(:new_kind, ["visit"]), :within(day * 30, :first)],
  }
}

fn visit(id: Str, n: Int) -> Event { repair(id, n, "none", "visit") }

test "an episode is kept while a kept event's rule needs it" {
  var history = claims([visit_rule()], [pump("r1", 0), visit("v1", 20), visit("v2", 45)])
  before = history.placements()
  expect history.erase(on_day(each(40, 90))).is_empty() and history.placements() == before
  expect history.placement("v1")?.rule == "visit" and history.placement("v2")?.rule == "visit"
  expect history.erase(on_day(106)) == ["r1", "v1", "v2"]
}

test "it's erased if the rule also fitted an episode that's kept anyway" {
  events: List<Event> = [pump("r1", 0), repair("b1", 5, "belt"), visit("v1", 10), pump("r2", 25)]
  var history = claims([visit_rule(), repeat_rule()], events)
  expect history.erase(on_day(40)) == ["b1"] and history.placement("v1")?.rule == "visit"
}

test "of several that the rule fitted, only the oldest is kept" {
  var history = claims([visit_rule()], [pump("r1", 0), pump("r2", 5), visit("v1", 10)])
  expect history.erase(on_day(40)) == ["r2"] and history.placement("v1")?.rule == "visit"
  expect history.erase(on_day(40)).is_empty()
}

test "an episode that's kept for a rule keeps its replacement, and so stays ended" {
  events: List<Event> = [pump("r1", 0), visit("v1", 1), swap_on("s1", 2), pump("r2", 25)]
  swap_pump = Rule {
    ..short_swap_rule(),
    when: [:one_of(:new_kind, ["swap"]), :one_of(:first("part"), ["pump"])],
  }

  var history = claims([visit_rule(), swap_pump, repeat_rule()], events)
  expect history.erase(on_day(20)).is_empty()
  expect history.episode("r1")?.ending == :replaced("s1")
    and history.placement("r2") == starts("r2")
}

test "replaced episodes are listed as held back, until the last of their replacements is over" {
  events: List<Event> = [pump("r1", 0), swap_on("s1", 20), swap_on("s2", 45)]
  var history = claims([swap_rule(), repeat_rule()], events)
  expect history.held_back(on_day(60)) == ["r1", "s1"]
  expect history.erase(on_day(60)).is_empty()
  expect history.held_back(on_day(60)) == ["r1", "s1"]

  expect history.held_back(on_day(76)).is_empty()
  expect history.erase(on_day(76)) == ["r1", "s1", "s2"]
}

test "an episode that's open at the cutoff isn't held back, though it's replaced afterward" {
  history = claims([swap_rule()], [pump("r1", 0), swap_on("s1", 20)])
  expect history.held_back(on_day(each(10, 20)) - 1us).is_empty()
  expect history.held_back(on_day(20)) == ["r1"]
}

test "withdrawing the last replacement lets the episodes before it be erased" {
  events: List<Event> = [pump("r1", 0), swap_on("s1", 20), swap_on("s2", 45)]
  var history = claims([swap_rule(), repeat_rule()], events)
  expect history.held_back(on_day(60)) == ["r1", "s1"]

  s2 = Placement { event: "s2", episode: "s2", outcome: :replaced("s1"), rule: "swap" }
  expect history.apply([:withdrawal("s2", 1)])
    == BatchReport { withdrawn: [s2], altered: ["s1"], dissolved: ["s2"] }
  expect history.held_back(on_day(60)).is_empty() and history.erase(on_day(60)) == ["r1", "s1"]
  expect history.records()
    == [:withdrawal("r1", largest), :withdrawal("s1", largest), :withdrawal("s2", 1)]
}

test "twenty years of repairs that each need the one before are all listed as held back" {
  other_part = Rule {
    name: "other part",
    action: :starts(day * 30),
    when: [:different(:new("part"), :first("part"))],
  }

  events = List.filled_by(365, n => repair("r{n}", n * 20, "part {n % 3}"))
  var history = claims([repeat_rule(), other_part], events)
  expect history.erase(on_day(6915)).is_empty()
  expect history.held_back(on_day(6915)) == List.filled_by(345, n => "r{n}")
}

test "an episode that has an event at the largest revision is listed as held back" {
  var history = claims([repeat_rule()], [pump("r1", 0, largest), repair("b1", 5, "belt")])
  expect history.held_back(on_day(56)) == ["r1"]
  expect history.erase(on_day(56)) == ["b1"]
}

test "an episode that isn't over, or that erasing would take, isn't listed as held back" {
  history = two_claims()
  expect history.held_back(on_day(each(55, 56))).is_empty()
  expect history.records() == two_claims().records()
}

fn expect_held_back(before: History, after: History, cutoff: Moment, expected: List<Text>) {
  expect before.held_back(cutoff) == expected and after.held_back(cutoff) == expected
}

test "erasing takes what the model says, changes nothing that's kept, and outlasts a resend" {
  var taken = 0, held_back = 0
  for seed in 0..1500 {
    world = World.new(seed)
    var rng = random.new(seed), history = History.of(world.rules(), world.events)
    var sent = world.events.map(event => Record.event(event))
    for batch in world.feed(seed)[..3] {
      events = model.standing_events(sent)
      cutoff = (rng.choice(world.events)?.at else Moment.epoch()) + 1m * rng.below(9)
      expected = model.erased(world.list, world.default_window, events, cutoff)
      over = model.over(world.list, world.default_window, events, cutoff)

      before = copy history
      erased = history.erase(cutoff)
      expect (seed, erased) == (seed, expected.map(episode => episode.id))
      expect_held_back(before, history, cutoff, over.filter(id => not erased.has(id)))
      expect history.placements() == before.placements().filter(was => not erased.has(was.episode))
      expect history.episodes() == before.episodes().filter(was => not erased.has(was.id))
      expect history.erase(cutoff).is_empty() and history.apply(before.records()) == BatchReport {}

      for id in expected.flat_map(episode => episode.events) {
        sent.push(:withdrawal(id, Int.max_value()))
      }

      expect_only_standing_count(world, history, sent)
      taken += erased.size
      held_back += over.size - erased.size
      if model.conflict(sent + batch) is none {
        _ = history.apply(batch)
        sent += batch
      }
    }
  }

  expect taken > 5000 and held_back > 300
}

test "a feed that goes on after erasing is taken as if it never named the erased events" {
  var ignored = 0
  for seed in 0..400 {
    world = World.new(seed)
    var history = History.of(world.rules(), world.events)
    _ = history.erase(Moment.epoch() + 1m * (seed % 80))
    gone = world.events.map(event => event.id).filter(id => history.event(id) is none)

    var spared = copy history
    for batch in world.feed(seed) {
      others = batch.filter(record => not gone.has(copy record.id()))
      if model.conflict(spared.records() + others) is some(lowest) {
        expect history.apply(batch) fails Conflict { id } and id == lowest
      } else {
        expect (seed, history.apply(batch)) == (seed, spared.apply(others))
        ignored += batch.size - others.size
      }

      expect history.records() == spared.records()
    }
  }

  expect ignored > 5000
}

test "erasing keeps as few episodes as the model does, when many rules look at one" {
  var held_back = 0
  for seed in 0..1500 {
    var world = World.new(seed)
    world.list.insert(seed % 2, Rule {
      name: "beside",
      action: :starts(1m * (seed % 9)),
      when: [:same(:new("a"), :latest("b"))],
    })

    cutoff = (world.events.first()?.at else Moment.epoch()) + 1m * (seed % 5)
    expected = model.erased(world.list, world.default_window, world.events, cutoff)
    var history = History.of(world.rules(), world.events)
    before = copy history
    erased = history.erase(cutoff)
    expect (seed, erased) == (seed, expected.map(episode => episode.id))
    expect history.erase(cutoff).is_empty()
    over = model.over(world.list, world.default_window, world.events, cutoff)
    expect_held_back(before, history, cutoff, over.filter(id => not erased.has(id)))
    held_back += over.size - expected.size
  }

  expect held_back > 500
}
