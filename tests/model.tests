// A slow, plain version of the package, written from the README's words. It shares only the
// package's data types. It keeps every episode whole, lists every rule and episode that fit an
// event, and picks the best of them.
import episodes { Anchor, Condition, Episode, Event, Field, Outcome, Placement, Record, Rule }

pub data Grouped {
  episodes: List<Episode>,
  placements: List<Placement>,
  // For each event, the rules and episodes that fitted it, best first.
  fitted: List<List<(Text, Text?)>>,
  // For each event, the rules and episodes that its explanation names, in order.
  listed: List<List<Listed>>,
}

pub data Listed { rule: Text, episode: Text, is_in_play: Bool }

data Group { episode: Episode, members: List<Event>, joined_by: List<Text>, touched: Int }

// The different records that have their id's highest revision, by id. An id that's here twice is in
// conflict.
pub fn highest(sent: [Record]) -> List<Record> {
  var found = List<Record>()
  for record in sent {
    if sent.all(other => other.id() != record.id() or other.revision() <= record.revision()) {
      found.push_unique(record)
    }
  }

  found.sorted_by(record => copy record.id().bytes)
}

pub fn conflict(sent: [Record]) -> Text? {
  ids = highest(sent).map(record => copy record.id())
  ids.first_where(id => ids.count(other => other == id) > 1)
}

// The events that stand, as if they had been sent with no revisions.
pub fn standing_events(sent: [Record]) -> List<Event> {
  events_in(highest(sent)).map(event => Event { ..event, revision: 0 })
}

pub fn events_in(records: [Record]) -> List<Event> {
  records.filter_map(record => if record is :event(event) { some(event) } else { none })
}

pub fn group(rules: [Rule], default_window: Duration, events: [Event]) -> Grouped {
  var groups = List<Group>(), placements = List<Placement>(), fitted = List<List<(Text, Text?)>>()
  var listed = List<List<Listed>>()
  for turn, event in events.sorted_by(event => (event.at, event.sequence, event.id[..])) {
    ranked = options(rules, groups, event).sorted_by(option => (option.rule, -option.touched))
    fitted.push(
      ranked.map(option => (rules[option.rule].name, groups.get(option.group)?.episode.id))
    )
    listed.push(listing(rules, groups, ranked, event, turn))
    some(chosen) = ranked.first() else {
      groups.push(begin(event, turn, default_window, none))
      placements.push(Placement {
        event: event.id,
        episode: event.id,
        outcome: :started,
        rule: none,
      })

      continue
    }

    rule = rules[chosen.rule]
    var episode = event.id, outcome = Outcome.started
    match rule.action {
      :starts(length) => groups.push(begin(event, turn, length, none))
      :replaces(_, length) => {
        replaced = groups[chosen.group].episode.id
        groups[chosen.group].episode.ending = :replaced(event.id)
        groups.push(begin(event, turn, length, replaced))
        outcome = :replaced(replaced)
      }
      :continues(_) | :reopens(_, _) => {
        join(edit groups[chosen.group], rule, event, turn)
        episode = groups[chosen.group].episode.id
        outcome = if rule.action is :continues(_) { :continued } else { :reopened }
      }
    }

    placements.push(Placement { event: event.id, episode, outcome, rule: rule.name })
  }

  Grouped { episodes: groups.map(each => each.episode), placements, fitted, listed }
}

// The episodes whose events are all before the cutoff, and that aren't open then.
pub fn over(
  rules: [Rule],
  default_window: Duration,
  events: [Event],
  cutoff: Moment,
) -> List<Text> {
  so_far = group(rules, default_window, events.filter(event => event.at <= cutoff)).episodes
  open = so_far.filter(episode => episode.ending is :lapses and cutoff <= episode.open_until)
  late = events.filter(event => event.at >= cutoff)
  group(rules, default_window, events).episodes
    .filter(episode => open.all(other => other.id != episode.id))
    .filter(episode => late.all(event => not episode.events.has(event.id)))
    .map(episode => episode.id)
}

// From the newest back, it tries doing without each episode that's over and those that replaced it,
// and erases them if grouping the rest afresh changes nothing.
pub fn erased(
  rules: [Rule],
  default_window: Duration,
  events: [Event],
  cutoff: Moment,
) -> List<Episode> {
  whole = group(rules, default_window, events)
  over_ids = over(rules, default_window, events, cutoff)
  var gone = List<Text>()
  for episode in whole.episodes.reversed() {
    var trial: List<Text> = [episode.id]
    for later in whole.episodes {
      if later.replaces is some(id) and trial.has(id) { trial.push(later.id) }
    }

    if not trial.all(id => over_ids.has(id)) { continue }
    trial += gone
    episodes = whole.episodes.filter(each => not trial.has(each.id))
    placements = whole.placements.filter(each => not trial.has(each.episode))
    left = events.filter(event => placements.any(each => each.event == event.id))
    rest = group(rules, default_window, left)
    if rest.episodes == episodes and rest.placements == placements { gone = trial }
  }

  whole.episodes.filter(episode => gone.has(episode.id))
}

data Option { rule: Int, group: Int = -1, touched: Int = -1 }

fn options(rules: [Rule], groups: [Group], event: Event) -> List<Option> {
  var found = List<Option>()
  for r, rule in rules {
    if rule.action is :starts(_) and rule.when.all(condition => holds(condition, event, [])) {
      found.push(Option { rule: r })
      continue
    }

    for g, each in groups {
      if fits(rule, each, event) {
        found.push(Option { rule: r, group: g, touched: each.touched })
      }
    }
  }

  found
}

// All that fits, and up to the choice, each episode that's in play or is the rule's near miss.
fn listing(
  rules: [Rule],
  groups: [Group],
  ranked: [Option],
  event: Event,
  turn: Int,
) -> List<Listed> {
  previous = groups.max_by(each => each.touched)?.members.last()?.at else return []
  standing = groups.filter(each => each.episode.ending is not :replaced(_))
  recent_first = standing.sorted_by(each => -each.touched)

  var found = List<Listed>(), is_decided = false
  for r, rule in rules {
    (own, others) =
      (rule.when.filter(is_on_new_event), rule.when.filter(c => not is_on_new_event(c)))
    if not own.all(condition => holds(condition, event, [])) { continue }
    if rule.action is :starts(_) and others.is_empty() {
      is_decided = true
      continue
    }

    near_miss = recent_first.first_where(each => {
      others.all(c => c is :within(_, _) | :beyond(_, _) or holds(c, event, each.members))
    })

    for each in recent_first {
      is_in_play = previous - each.episode.open_until <= longest_grace(rules)
      is_missed = near_miss?.touched == each.touched and turn - each.touched <= 100
      is_fit = ranked.any(option => option.rule == r and option.touched == each.touched)
      if is_fit or (not is_decided and (is_in_play or is_missed)) {
        found.push(Listed { rule: rule.name, episode: each.episode.id, is_in_play })
      }

      is_decided = is_decided or is_fit
    }
  }

  found
}

fn is_on_new_event(condition: Condition) -> Bool {
  match condition {
    :one_of(field, _) | :none_of(field, _) => field is :new_kind | :new(_)
    :same(a, b) | :different(a, b) => a is :new_kind | :new(_) and b is :new_kind | :new(_)
    :within(_, _) | :beyond(_, _) => false
  }
}

fn longest_grace(rules: [Rule]) -> Duration {
  var longest = 0s
  for rule in rules {
    if rule.action is :reopens(limit, _) | :replaces(some(limit), _) {
      longest = max(longest, limit)
    }
  }

  longest
}

fn fits(rule: Rule, candidate: Group, event: Event) -> Bool {
  if candidate.episode.ending is :replaced(_) { return false }
  overdue = event.at - candidate.episode.open_until
  is_open = candidate.episode.ending is :lapses and overdue <= 0s
  is_in_time = match rule.action {
    :starts(_) | :continues(_) | :replaces(none, _) => is_open
    :reopens(limit, _) => not is_open and overdue <= limit
    :replaces(some(limit), _) => is_open or overdue <= limit
  }

  is_in_time
    and rule.when.all(condition => holds(condition, event, candidate.members))
    and candidate.members.size + 1 <= (rule.max_events else Int.max_value())
    and candidate.joined_by.count(name => name == rule.name) + 1
      <= (rule.max_uses else Int.max_value())
}

// With no members, a condition that looks at an episode doesn't hold.
fn holds(condition: Condition, event: Event, members: [Event]) -> Bool {
  match condition {
    :one_of(field, values) => read_field(field, event, members) is some(v) and values.has(v)
    :none_of(field, values) => read_field(field, event, members) is some(v) and not values.has(v)
    :same(a, b) | :different(a, b) => {
      left = read_field(a, event, members) else return false
      right = read_field(b, event, members) else return false
      (left == right) == (condition is :same(_, _))
    }
    :within(limit, anchor) => time_of(anchor, members) is some(at) and event.at - at <= limit
    :beyond(limit, anchor) => time_of(anchor, members) is some(at) and event.at - at > limit
  }
}

fn time_of(anchor: Anchor, members: [Event]) -> Moment? {
  if anchor is :first { members.first()?.at } else { members.last()?.at }
}

fn read_field(field: Field, event: Event, members: [Event]) -> Text? {
  match field {
    :new_kind => event.kind
    :first_kind => (try members.first()).kind
    :latest_kind => (try members.last()).kind
    :new(name) => event.attributes.get(name)
    :first(name) => (try members.first()).attributes.get(name)
    :latest(name) => (try members.last()).attributes.get(name)
  }
}

fn begin(event: Event, turn: Int, length: Duration, take replaces: Text?) -> Group {
  open_until = event.at + length
  episode = Episode { id: event.id, events: [event.id], open_until, ending: :lapses, replaces }
  Group { episode, members: [event], joined_by: [], touched: turn }
}

fn join(edit joined: Group, rule: Rule, event: Event, turn: Int) {
  joined.members.push(event)
  joined.joined_by.push(rule.name)
  joined.touched = turn

  edit episode = joined.episode
  episode.events.push(event.id)
  episode.ending = :lapses
  match rule.action {
    :reopens(_, length) => episode.open_until = event.at + length
    :continues(:extends(length)) => episode.open_until = max(episode.open_until, event.at + length)
    :continues(:closes) => {
      episode.open_until = event.at
      episode.ending = :closed
    }
    else => {}
  }
}
