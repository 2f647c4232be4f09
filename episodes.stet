// Sorts one subject's events into episodes, by a table of rules.

pub module

part batches, retention

import ./core/conditions
import ./core/erasing
import ./core/events
import ./core/explanations
import ./core/grouping
import ./core/records { Precedence, is_stale, precedence, settle, stands }
import ./core/remainder
import ./core/reports { Changes, Tail }
import ./core/rules
import ./core/timeline { Entry, Timeline }

pub type Event = events.Event
pub type Revision = events.Revision

pub type Record = records.Record
pub type Conflict = records.Conflict

pub type Condition = conditions.Condition
pub type Field = conditions.Field
pub type Anchor = conditions.Anchor

pub type Rule = rules.Rule
pub type Action = rules.Action
pub type Window = rules.Window
pub type Rules = rules.Rules
pub type InvalidRules = rules.InvalidRules

pub type Episode = grouping.Episode
pub type Ending = grouping.Ending
pub type Placement = grouping.Placement
pub type Outcome = grouping.Outcome

pub type Report = reports.Report
pub type BatchReport = reports.BatchReport
pub type Change = reports.Change

pub type Explanation = explanations.Explanation
pub type Check = explanations.Check
pub type Verdict = explanations.Verdict
pub type Found = explanations.Found

// The events of one subject, such as a travel card or a machine, and the episodes that they form.
pub type History {
  internal readonly timeline: Timeline,
  // There's one for each id that has a record.
  stamps: Map<Text, Stamp>,
}
  claim every entry in @timeline.entries {
    @stamps.get(entry.event.id) == :placed(entry.event.at, entry.event.sequence)
  }
  claim every id, stamp in @stamps { stamp is :withdrawn(_) or @has_id(id) }
  // Erasing is for good, since no call displaces the withdrawal that it leaves.
  claim every pub method {
    every id: Text {
      if (old self).is_gone_for_good(id) { @is_gone_for_good(id) }
    }
  }

// A late event shifts the positions of others, so an event is found by its place in the order.
type Stamp = placed(at: Moment, sequence: Int) | withdrawn(Revision)

fn Stamp.of(record: Record) -> Stamp {
  match record {
    :event(event) => :placed(event.at, event.sequence)
    :withdrawal(_, revision) => :withdrawn(revision)
  }
}

pub fn History.new(take table: Rules) -> History {
  claim identical(result.timeline.rules, old table) and result.size() == 0
  claim every id: Text { result.record_named(id) is none }

  History { timeline: Timeline.new(table), stamps: Map() }
}

// Groups a whole history, given in any order, as a batch of those events would on an empty one.
pub fn History.of(take table: Rules, take all: List<Event>) -> History fails Conflict {
  claim never panics
  claim if succeeds { identical(result.timeline.rules, old table) }
  claim if succeeds {
    every entry in result.timeline.entries {
      any event in old all { identical(entry.event, event) }
    }
  }

  claim if succeeds {
    every event in old all {
      is_stale(event, old all) or any entry in result.timeline.entries { entry.event == event }
    }
  }

  claim if succeeds {
    every id: Text { result.record_named(id) is not some(:withdrawal(_, _)) }
  }

  claim fails == any a in old all {
    not is_stale(a, old all)
      and any b in old all { a.id == b.id and a.revision == b.revision and a != b }
  }

  var history = History.new(table), batch = List<Record>()
  for event in take all { batch.push(:event(event)) }
  prove batch.size == old all.size
    and every i in 0..batch.size { identical(batch[i], :event((old all)[i])) }
  prove every i, a in old all {
    batch[i].is_disputed(none, batch)
      == (not is_stale(a, old all)
        and any b in old all { a.id == b.id and a.revision == b.revision and a != b })
  }

  history.revise(0, settle(Map(), batch))
  history
}

// Adds an event, however late it is, and reports what that changed. An exact repeat or a stale
// event changes nothing and returns none, so that a caller doesn't act on one event twice. It never
// corrects or restores an event, since its report couldn't say so.
pub fn History.add(edit self, take event: Event) -> Report? fails Conflict {
  spec known = (old self).record_named(old event.id)

  claim never panics
  claim fails == (known is some(record) and record.is_challenged_by(old event))

  claim if succeeds { (result is none) == (known is not none) }
  claim if known is not none {
    identical(self, old self)
  } else {
    @size() == (old self).size() + 1 and every other: Event {
      @holds(other) == ((old self).holds(other) or identical(other, old event))
    }
  }

  claim identical(@timeline.rules, old @timeline.rules)
  claim every id: Text {
    id == old event.id or identical(@record_named(id), (old self).record_named(id))
  }

  claim if succeeds and result is some(report) {
    report.placement == grouping.placement_named(@timeline, old event.id)
      and Changes.of(report).are_between(old @timeline, @timeline)
  }

  match @precedence_of(event) {
    some(:stale_or_repeat) => return none
    some(:clashing | :newer) => fail Conflict { id: event.id }
    none => {}
  }

  position = @timeline.position_for(event)
  before = Tail(@timeline, position)

  @stamps[event.id] = :placed(event.at, event.sequence)
  @timeline.insert(event)
  after = Tail(@timeline, position)
  report = reports.compare(before, after)

  prove (old @timeline).has_distinct_ids()
  prove @timeline.has_distinct_ids()
  proof reports.only_the_tails_change(
    old @timeline,
    @timeline,
    position,
    before,
    after,
    Changes.of(report),
  )
  report
}

// The number of events.
pub fn History.size(self) -> Size { @timeline.entries.size }

pub fn History.event(self, id: Str) -> read Event? {
  from self
  claim never panics
  claim (result is not none) == @has_id(id)
  claim if result is some(event) { event.id == id and @holds(event) }

  @timeline.entries[try @position_of(id)].event
}

// The record that stands for an id, or none if it has never had one.
pub fn History.record(self, id: Str) -> Record? {
  claim never panics
  claim identical(result, @record_named(id))

  if @stamps.get(id) is some(:withdrawn(revision)) { return :withdrawal(id, revision) }
  :event(try @event(id))
}

// All the standing records, by id. Applying them to an empty history restores this one.
pub fn History.records(self) -> List<Record> {
  claim never panics
  claim every record in result { identical(@record_named(record.id()), record) }
  claim every id: Text {
    @record_named(id) is none or any record in result { record.id() == id }
  }

  claim every j in 0..result.size {
    every i in 0..j { result[i].id() < result[j].id() }
  }

  @stamps.keys().sorted().map(id => @record(id) else panic("an id with a stamp has a record"))
}

// Where an event is now, or none if there's no such event.
pub fn History.placement(self, id: Str) -> Placement? {
  claim never panics
  claim (result is not none) == @has_id(id)
  claim result == grouping.placement_named(@timeline, id)

  grouping.placement(@timeline, try @position_of(id))
}

// Why an event is where it is now, or none if there's no such event.
pub fn History.explain(self, id: Str) -> Explanation? {
  claim never panics
  claim (result is not none) == @has_id(id)
  claim every position, entry in @timeline.entries {
    if entry.event.id == id {
      result is some(found) and explanations.explains(found, @timeline, position)
    }
  }

  explanations.explain(@timeline, try @position_of(id))
}

// Every event's placement, in time order.
pub fn History.placements(self) -> List<Placement> {
  claim never panics
  claim result.size == @size()
  claim every position in 0..@size() {
    result[position] == grouping.placement_at(@timeline, position)
  }

  List.filled_by(@size(), position => grouping.placement(@timeline, position))
}

// Every episode, in the order that they began.
pub fn History.episodes(self) -> List<Episode> {
  claim never panics

  // Every event is listed exactly once, by the episode that it was placed in, and nothing else is.
  claim every id: Text { grouping.times_listed(result, id) == Int(@has_id(id)) }
  claim every position in 0..@size() {
    any episode in result { grouping.is_home_of(@timeline, position, episode) }
  }

  // They're the episodes that `episode` finds, in the order of their first events.
  claim every episode in result { episode == grouping.episode_named(@timeline, episode.id) }
  claim result.map(episode => episode.id)
    == grouping.beginnings(@timeline, @size()).map(first => @timeline.entries[first].event.id)

  prove every j in 0..@size() {
    every i in 0..j {
      @timeline.entries[i].event.id != @timeline.entries[j].event.id
    }
  }

  grouping.episodes_from(@timeline, 0)
}

// The episode with this id, or none if there isn't one. For an event's episode, look up its
// placement first.
pub fn History.episode(self, id: Str) -> Episode? {
  claim never panics
  claim result == grouping.episode_named(@timeline, id)

  grouping.episode_begun_at(@timeline, try @position_of(id))
}

// The ids of the episodes that are open at a time, the most recent first. It goes by the events up
// to and including that time, so it can ask about the past.
pub fn History.open_at(self, at: Moment) -> List<Text> {
  claim never panics
  spec so_far = @timeline.entries.count(entry => entry.event.at <= at)

  claim every id: Text {
    result.has(id) == grouping.was_open(@timeline, so_far, id, at)
  }

  claim every j in 0..result.size {
    every i in 0..j {
      grouping.is_more_recent(@timeline, so_far, result[i], result[j])
    }
  }

  known = @timeline.entries.partition_point(entry => entry.event.at <= at)
  prove known == so_far
  proof grouping.heads_are_episodes(@timeline, known, at)
  heads =
    @timeline.heads_before(known).filter(head => @timeline.entries[head].standing.is_open_at(at))
  prove every head in 0..known {
    heads.has(head)
      == (timeline.is_head(@timeline.entries[..known], head)
        and @timeline.entries[head].standing.is_open_at(at))
  }

  prove every j in 0..heads.size {
    heads[j] < known and every i in 0..j { heads[i] < heads[j] }
  }

  ids = heads.reversed().map(head => grouping.episode_id(@timeline, head))
  prove ids.size == heads.size
  prove every n in 0..ids.size {
    ids[n] == grouping.episode_at(@timeline, heads[heads.size - 1 - n])
  }

  prove every n in 0..ids.size { grouping.was_open(@timeline, known, ids[n], at) }
  ids
}

// How an event compares with its id's record, or none if that has never had one. It doesn't call
// `record`, which would copy the event that stands.
fn History.precedence_of(self, event: Event) -> Precedence? {
  claim if @record_named(event.id) is some(record) {
    result is some(found) and (found is :stale_or_repeat) != record.is_challenged_by(event)
  } else {
    result is none
  }

  if @event(event.id) is some(known) {
    return precedence(event.revision, known.revision, is_same: () => event == known)
  }

  some(:withdrawn(revision)) = @stamps.get(event.id) else return none
  precedence(event.revision, revision, is_same: () => false)
}

fn History.position_of(self, id: Str) -> Size? {
  claim (result is not none) == @has_id(id)
  claim if result is some(position) { position < @size() }
  claim every i in 0..@size() { (@timeline.entries[i].event.id == id) == (result == i) }

  some(:placed(at, sequence)) = @stamps.get(id) else return none
  @timeline.position_at(at, sequence, id)
}

// The claims above are written in these terms.

pub spec fn History.has_id(self, id: Str) -> Bool {
  any entry in @timeline.entries { entry.event.id == id }
}

pub spec fn History.record_named(self, id: Str) -> Record? {
  if @stamps.get(id) is some(:withdrawn(revision)) { return :withdrawal(id, revision) }
  position = try @timeline.entries.find_where(entry => entry.event.id == id)
  :event(@timeline.entries[position].event)
}

pub spec fn History.is_gone_for_good(self, id: Str) -> Bool {
  @record_named(id) is some(:withdrawal(_, revision)) and revision == Int.max_value()
}

pub spec fn History.holds(self, event: Event) -> Bool {
  any entry in @timeline.entries { identical(entry.event, event) }
}
