// Random feeds of corrections and withdrawals, against the model.
import episodes { BatchReport, Change, Conflict, History, Record, Rule }
import random
import ./model
import ./worlds { World }

// The difference between what the model makes of two lists of records.
fn expected_report(world: World, earlier: [Record], later: [Record]) -> BatchReport {
  (old_events, new_events) = (model.standing_events(earlier), model.standing_events(later))
  before = model.group(world.list, world.default_window, old_events)
  after = model.group(world.list, world.default_window, new_events)

  var report = BatchReport {}
  report.withdrawn = before.placements.filter(was => new_events.all(event => event.id != was.event))
  for now in after.placements {
    some(was) = before.placements.first_where(placement => placement.event == now.event) else {
      report.added.push(now)
      continue
    }

    if was != now { report.regrouped.push(Change { before: was, after: now }) }
    if new_events.any(event => event.id == now.event and not old_events.has(event)) {
      report.corrected.push(now.event)
    }
  }

  was = Map.of(before.episodes, episode => (episode.id, episode))
  now = Map.of(after.episodes, episode => (episode.id, episode))
  report.created = now.keys().filter(id => not was.has(id))
  report.altered = now.keys().filter(id => was.has(id) and was[id] != now[id])
  report.dissolved = was.keys().filter(id => not now.has(id))
  with_episodes_sorted(report)
}

fn with_episodes_sorted(take report: BatchReport) -> BatchReport {
  report.created.sort()
  report.altered.sort()
  report.dissolved.sort()
  report
}

fn expect_only_standing_count(world: World, history: History, sent: [Record]) {
  events = model.standing_events(sent)
  expected = model.group(world.list, world.default_window, events)
  expect history.records() == model.highest(sent) and history.size() == events.size
  expect history.placements() == expected.placements and history.episodes() == expected.episodes

  var plain = History.new(world.rules())
  for event in events { _ = plain.add(event) }
  for event in world.events {
    expect history.explain(event.id) == plain.explain(event.id)
    expect history.episode(event.id) == plain.episode(event.id)
    expect history.open_at(event.at) == plain.open_at(event.at)
  }
}

test "each batch is refused or reported as the model says, and leaves just the standing events" {
  var refused = 0, reports = List<BatchReport>()
  for seed in 0..400 {
    world = World.new(seed)
    var history = History.new(world.rules()), sent = List<Record>()
    for batch in world.feed(seed) {
      if model.conflict(sent + batch) is some(lowest) {
        expect history.apply(batch) fails Conflict { id } and id == lowest
        refused += 1
      } else {
        report = with_episodes_sorted(history.apply(batch))
        expect (seed, report) == (seed, expected_report(world, sent, sent + batch))
        sent += batch
        reports.push(report)
      }

      expect_only_standing_count(world, history, sent)
    }
  }

  expect refused > 300 and reports.sum(report => report.withdrawn.size) > 500
  expect reports.sum(report => report.corrected.size) > 1000
  expect reports.sum(report => report.regrouped.size) > 500
}

test "the same records give the same history, however they're ordered and split" {
  var accepted = 0
  for seed in 0..400 {
    world = World.new(seed)
    var rng = random.new(seed), history = History.new(world.rules())
    var sent = world.feed(seed)[..4].flat_map(batch => batch)
    rng.shuffle(edit sent)
    {
      for batch in sent.chunks(rng.between(1, 20)) { _ = history.apply(batch) }
    } catch _ {
      continue
    }

    expect_only_standing_count(world, history, sent)
    accepted += 1
  }

  expect accepted > 150
}

test "adding singly ignores, refuses or takes an event as the model says" {
  for seed in 0..200 {
    world = World.new(seed)
    var history = History.new(world.rules())
    for n, record in world.feed(seed).flat_map(batch => batch) {
      before = history.records()
      after = model.highest(before + [record])
      if record is :event(event) and n % 2 == 0 {
        if after != before and before.any(known => known.id() == event.id) {
          expect history.add(event) fails Conflict { id } and id == event.id
          expect history.records() == before
        } else {
          expect (history.add(event) is none) == (after == before)
          expect history.records() == after
        }
      } else if model.conflict(after) is none {
        _ = history.apply([record])
      }
    }
  }
}

test "loading events gives what their batch would" {
  for seed in 0..400 {
    world = World.new(seed)
    events = model.events_in(world.feed(seed).flat_map(batch => batch))
    batch = events.map(event => Record.event(event))
    if model.conflict(batch) is some(lowest) {
      expect History.of(world.rules(), events) fails Conflict { id } and id == lowest
    } else {
      expect_only_standing_count(world, History.of(world.rules(), events), batch)
    }
  }
}

test "a history that's restored from its records takes the next batch alike" {
  for seed in 0..200 {
    world = World.new(seed)
    var history = History.new(world.rules())
    for batch in world.feed(seed) {
      var restored = History.new(world.rules())
      _ = restored.apply(history.records())
      if model.conflict(history.records() + batch) is some(lowest) {
        expect restored.apply(batch) fails Conflict { id } and id == lowest
      } else {
        expect restored.apply(batch) == history.apply(batch)
      }

      expect restored.records() == history.records()
    }
  }
}

fn expect_held_back(before: History, after: History, cutoff: Moment, expected: List<Text>) {
  expect before.held_back(cutoff) == expected and after.held_back(cutoff) == expected
}

test "erasing takes what the model says, changes nothing that's kept, and outlasts a resend" {
  var taken = 0, held_back = 0
  for seed in 0..1500 {
    world = World.new(seed)
    var rng = random.new(seed), history = History.of(world.rules(), world.events)
    var sent = world.events.map(event => Record.event(event))
    for batch in world.feed(seed)[..3] {
      events = model.standing_events(sent)
      cutoff = (rng.choice(world.events)?.at else Moment.epoch()) + 1m * rng.below(9)
      expected = model.erased(world.list, world.default_window, events, cutoff)
      over = model.over(world.list, world.default_window, events, cutoff)

      before = copy history
      erased = history.erase(cutoff)
      expect (seed, erased) == (seed, expected.map(episode => episode.id))
      expect_held_back(before, history, cutoff, over.filter(id => not erased.has(id)))
      expect history.placements() == before.placements().filter(was => not erased.has(was.episode))
      expect history.episodes() == before.episodes().filter(was => not erased.has(was.id))
      expect history.erase(cutoff).is_empty() and history.apply(before.records()) == BatchReport {}

      for id in expected.flat_map(episode => episode.events) {
        sent.push(:withdrawal(id, Int.max_value()))
      }

      expect_only_standing_count(world, history, sent)
      taken += erased.size
      held_back += over.size - erased.size
      if model.conflict(sent + batch) is none {
        _ = history.apply(batch)
        sent += batch
      }
    }
  }

  expect taken > 5000 and held_back > 300
}

test "a feed that goes on after erasing is taken as if it never named the erased events" {
  var ignored = 0
  for seed in 0..400 {
    world = World.new(seed)
    var history = History.of(world.rules(), world.events)
    _ = history.erase(Moment.epoch() + 1m * (seed % 80))
    gone = world.events.map(event => event.id).filter(id => history.event(id) is none)

    var spared = copy history
    for batch in world.feed(seed) {
      others = batch.filter(record => not gone.has(copy record.id()))
      if model.conflict(spared.records() + others) is some(lowest) {
        expect history.apply(batch) fails Conflict { id } and id == lowest
      } else {
        expect (seed, history.apply(batch)) == (seed, spared.apply(others))
        ignored += batch.size - others.size
      }

      expect history.records() == spared.records()
    }
  }

  expect ignored > 5000
}

test "erasing keeps as few episodes as the model does, when many rules look at one" {
  var held_back = 0
  for seed in 0..1500 {
    var world = World.new(seed)
    world.list.insert(seed % 2, Rule {
      name: "beside",
      action: :starts(1m * (seed % 9)),
      when: [:same(:new("a"), :latest("b"))],
    })

    cutoff = (world.events.first()?.at else Moment.epoch()) + 1m * (seed % 5)
    expected = model.erased(world.list, world.default_window, world.events, cutoff)
    var history = History.of(world.rules(), world.events)
    before = copy history
    erased = history.erase(cutoff)
    expect (seed, erased) == (seed, expected.map(episode => episode.id))
    expect history.erase(cutoff).is_empty()
    over = model.over(world.list, world.default_window, world.events, cutoff)
    expect_held_back(before, history, cutoff, over.filter(id => not erased.has(id)))
    held_back += over.size - expected.size
  }

  expect held_back > 500
}
