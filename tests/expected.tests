// What the model expects of a report and of a history, for the tests that run random worlds.
import episodes { BatchReport, Change, Event, History, Record }
import ./model
import ./worlds { World }

// The difference between what the model makes of two lists of events. Its episodes are sorted.
pub fn expected_report(world: World, old_events: [Event], new_events: [Event]) -> BatchReport {
  before = model.group(world.list, world.default_window, old_events)
  after = model.group(world.list, world.default_window, new_events)

  var report = BatchReport {}
  report.withdrawn = before.placements.filter(was => new_events.all(event => event.id != was.event))
  for now in after.placements {
    some(was) = before.placements.first_where(placement => placement.event == now.event) else {
      report.added.push(now)
      continue
    }

    if was != now { report.regrouped.push(Change { before: was, after: now }) }
    if new_events.any(event => event.id == now.event and not old_events.has(event)) {
      report.corrected.push(now.event)
    }
  }

  was = Map.of(before.episodes, episode => (episode.id, episode))
  now = Map.of(after.episodes, episode => (episode.id, episode))
  report.created = now.keys().filter(id => not was.has(id))
  report.altered = now.keys().filter(id => was.has(id) and was[id] != now[id])
  report.dissolved = was.keys().filter(id => not now.has(id))
  with_episodes_sorted(report)
}

// A report doesn't promise their order.
pub fn with_episodes_sorted(take report: BatchReport) -> BatchReport {
  report.created.sort()
  report.altered.sort()
  report.dissolved.sort()
  report
}

pub fn expect_only_standing_count(world: World, history: History, sent: [Record]) {
  events = model.standing_events(sent)
  expected = model.group(world.list, world.default_window, events)
  expect history.records() == model.highest(sent) and history.size() == events.size
  expect history.placements() == expected.placements and history.episodes() == expected.episodes

  var plain = History.new(world.rules())
  for event in events { _ = plain.add(event) }
  for event in world.events {
    expect history.explain(event.id) == plain.explain(event.id)
    expect history.episode(event.id) == plain.episode(event.id)
    expect history.open_at(event.at) == plain.open_at(event.at)
  }
}
