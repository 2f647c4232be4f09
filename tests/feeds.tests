// Random feeds of corrections and withdrawals, against the model.
import episodes { BatchReport, Conflict, History, Record }
import random
import ./expected { expect_only_standing_count, expected_report, with_episodes_sorted }
import ./model
import ./worlds { World }

test "each batch is refused or reported as the model says, and leaves just the standing events" {
  var refused = 0, reports = List<BatchReport>()
  for seed in 0..400 {
    world = World.new(seed)
    var history = History.new(world.rules()), sent = List<Record>()
    for batch in world.feed(seed) {
      if model.conflict(sent + batch) is some(lowest) {
        expect history.apply(batch) fails Conflict { id } and id == lowest
        refused += 1
      } else {
        report = with_episodes_sorted(history.apply(batch))
        (before, after) = (model.standing_events(sent), model.standing_events(sent + batch))
        expect (seed, report) == (seed, expected_report(world, before, after))
        sent += batch
        reports.push(report)
      }

      expect_only_standing_count(world, history, sent)
    }
  }

  expect refused > 300 and reports.sum(report => report.withdrawn.size) > 500
  expect reports.sum(report => report.corrected.size) > 1000
  expect reports.sum(report => report.regrouped.size) > 500
}

test "the same records give the same history, however they're ordered and split" {
  var accepted = 0
  for seed in 0..400 {
    world = World.new(seed)
    var rng = random.new(seed), history = History.new(world.rules())
    var sent = world.feed(seed)[..4].flat_map(batch => batch)
    rng.shuffle(edit sent)
    {
      for batch in sent.chunks(rng.between(1, 20)) { _ = history.apply(batch) }
    } catch _ {
      continue
    }

    expect_only_standing_count(world, history, sent)
    accepted += 1
  }

  expect accepted > 150
}

test "adding singly ignores, refuses or takes an event as the model says" {
  for seed in 0..200 {
    world = World.new(seed)
    var history = History.new(world.rules())
    for n, record in world.feed(seed).flat_map(batch => batch) {
      before = history.records()
      after = model.highest(before + [record])
      if record is :event(event) and n % 2 == 0 {
        if after != before and before.any(known => known.id() == event.id) {
          expect history.add(event) fails Conflict { id } and id == event.id
          expect history.records() == before
        } else {
          expect (history.add(event) is none) == (after == before)
          expect history.records() == after
        }
      } else if model.conflict(after) is none {
        _ = history.apply([record])
      }
    }
  }
}

test "loading events gives what their batch would" {
  for seed in 0..400 {
    world = World.new(seed)
    events = model.events_in(world.feed(seed).flat_map(batch => batch))
    batch = events.map(event => Record.event(event))
    if model.conflict(batch) is some(lowest) {
      expect History.of(world.rules(), events) fails Conflict { id } and id == lowest
    } else {
      expect_only_standing_count(world, History.of(world.rules(), events), batch)
    }
  }
}

test "a history that's restored from its records takes the next batch alike" {
  for seed in 0..200 {
    world = World.new(seed)
    var history = History.new(world.rules())
    for batch in world.feed(seed) {
      var restored = History.new(world.rules())
      _ = restored.apply(history.records())
      if model.conflict(history.records() + batch) is some(lowest) {
        expect restored.apply(batch) fails Conflict { id } and id == lowest
      } else {
        expect restored.apply(batch) == history.apply(batch)
      }

      expect restored.records() == history.records()
    }
  }
}
