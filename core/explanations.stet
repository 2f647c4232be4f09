// Why an event went where it did. This is worked out on request, with the tests that placed it.
part reasons, wording

import ./conditions { Compared, Condition }
import ./events { Event }
import ./grouping { Placement, episode_at }
import ./rules { Rule }
import ./standing { Obstacle, Standing }
import ./timeline {
  Choice, Entry, Timeline, compared, counts_are_real, fits, heads_are_last, is_head, is_live,
  is_placed, lists_live_heads, obstacle, outranks,
}

// What a condition looked at. A value is none if the attribute is missing.
pub type Found = value(Text?) | values(Text?, Text?) | gap(Duration)

pub type Verdict =
  | chosen
  // These fit too.
  | lost_on_rule_order
  | lost_on_recency
  // These don't fit. If there are several reasons, the first in this list is given.
  | unmet(Condition, Found)
  | no_episode
  | still_open(until: Moment)
  | closed(at: Moment)
  | closed_too_long(ago: Duration, limit: Duration)
  | full(max_events: Size)
  | used_up(max_uses: Size)

// One rule, tried on one episode, or on the event alone.
pub data Check { rule: Text, episode: Text?, verdict: Verdict }

pub data Explanation {
  placement: Placement,
  // The end of the episode's window, as this event left it.
  open_until: Moment,
  // In order of precedence: all that was tried before the choice, the choice, and then whatever
  // else would have fitted.
  checks: List<Check>,
  // Whether some episode had been replaced, or had closed too long before the previous event for
  // any rule to take it. No rule is tried on such an episode, unless it's that rule's near miss.
  omits_episodes: Bool,
}

// How many events back a near miss is looked for, so that a long history is no dearer to explain.
const near_miss_limit = 100

pub fn explain(timeline: Timeline, position: Size) -> Explanation {
  require position < timeline.entries.size
  claim explains(result, timeline, position)

  placement = grouping.placement(timeline, position)
  heads = timeline.heads_before(position)

  var checks = List<Check>(), is_decided = false
  spec var trials = List<Choice>()
  spec choice = timeline.entries[position].choice
  prove is_placed(timeline.rules, timeline.entries[..position], timeline.entries[position])
  for index in 0..timeline.rules.list.value.size {
    invariant are_true_in_order(timeline, position, checks, trials)
    invariant every trial: Choice {
      trials.has(trial) == (trial.rule < index and is_told(timeline, position, trial))
    }

    invariant is_decided == (choice is some(chosen) and chosen.rule < index)

    spec tried = targets(timeline, position, index, heads)
    proof targets_are_tried(timeline, position, index, heads)
    for n, check in take try_rule(timeline, position, index, heads) {
      invariant are_true_in_order(timeline, position, checks, trials)
      invariant every trial: Choice {
        trials.has(trial)
          == (is_told(timeline, position, trial)
            and (trial.rule < index or (trial.rule == index and tried[..n].has(trial.head))))
      }

      invariant is_decided
        == (choice is some(chosen)
          and (chosen.rule < index or (chosen.rule == index and tried[..n].has(chosen.head))))

      spec trial = Choice { rule: index, head: tried[n] }
      prove check.is_true_of(timeline, position, trial)
      proof verdict_says_rank(timeline, position, trial, check)
      prove is_decided == (choice is some(chosen) and outranks(chosen.rule, chosen.head, trial))
      if not is_decided or check.verdict is :lost_on_rule_order | :lost_on_recency {
        is_decided = is_decided or check.verdict is :chosen
        checks.push(check)
        spec trials = trials + [trial]
      }
    }
  }

  prove is_account(timeline, position, checks, trials)
  prove every head in heads { head < position }
  prove every n in 0..=heads.size {
    0 <= heads[..n].sum(head => timeline.entries[head].standing.size) <= position
  } by {
    sizes_add_up(timeline, position, heads[..n])
  }

  proof heads_count_events(timeline, position, heads)
  Explanation {
    placement,
    open_until: timeline.entries[position].standing.open_until,
    checks,
    omits_episodes: heads.sum(head => timeline.entries[head].standing.size) < position,
  }
}

fn try_rule(timeline: Timeline, position: Size, index: Size, heads: [Size]) -> List<Check> {
  require position < timeline.entries.size and index < timeline.rules.list.value.size

  spec tried = targets(timeline, position, index, heads)

  // This isn't a `proved require`, or every project that adds the package would prove it again.
  claim if lists_live_heads(timeline.rules, timeline.entries[..position], heads) {
    result.size == tried.size and every n in 0..tried.size {
      result[n].is_true_of(timeline, position, Choice { rule: index, head: tried[n] })
    }
  }

  prove is_placed(timeline.rules, timeline.entries[..position], timeline.entries[position])
  entry = timeline.entries[position]
  event = entry.event
  rule = timeline.rules.list.value[index]

  if timeline.rules.unsuited_by(index, event) is some(unsuited) {
    verdict = unmet(rule.when[unsuited], Compared.alone(event))
    return [Check { rule: rule.name, episode: none, verdict }]
  }

  if not rule.needs_episode() {
    return [Check { rule: rule.name, episode: none, verdict: rank(entry, index, none) }]
  }

  if heads.is_empty() {
    return [Check { rule: rule.name, episode: none, verdict: :no_episode }]
  }

  to_try = heads_to_try(timeline, position, index, heads)
  prove if lists_live_heads(timeline.rules, timeline.entries[..position], heads) {
    every head in to_try {
      head < position and is_tried(timeline, position, Choice { rule: index, head })
    }
  }

  to_try.map(head => try_episode(timeline, position, index, head))
}

// The heads that are in play and the rule's near miss, the most recent first.
fn heads_to_try(timeline: Timeline, position: Size, index: Size, heads: [Size]) -> List<Size> {
  require position < timeline.entries.size and index < timeline.rules.list.value.size
  claim never panics
  claim if lists_live_heads(timeline.rules, timeline.entries[..position], heads) {
    result == tried_heads(timeline, position, index, position)
  }

  var tried = heads.reversed()
  if near_miss(timeline, position, index) is some(missed) and not tried.has(missed) {
    tried.insert(tried.partition_point(head => head > missed), missed)
  }

  prove if lists_live_heads(timeline.rules, timeline.entries[..position], heads) {
    tried == tried_heads(timeline, position, index, position)
  } by {
    prove every j in 0..tried.size {
      every i in 0..j { tried[i] > tried[j] }
    }

    spec wanted = tried_heads(timeline, position, index, position)
    prove every head: Size { tried.has(head) == wanted.has(head) }
    same_members_sorted(tried, wanted, (a, b) => a > b)
  }

  tried
}

// The most recent head that meets the rule's conditions on kinds and attributes. A rule that comes
// after the chosen one missed nothing.
fn near_miss(timeline: Timeline, position: Size, index: Size) -> Size? {
  require position < timeline.entries.size and index < timeline.rules.list.value.size
  claim every head: Size {
    (result == head) == is_near_miss(timeline, position, index, head)
  }

  entry = timeline.entries[position]
  if entry.choice is some(choice) and choice.rule < index { return none }

  for head in reverse max(position - near_miss_limit, 0)..position {
    invariant every later in head..position { not is_alike(timeline, position, index, later) }

    if not timeline.was_head(head, position) { continue }
    events = compared(timeline.entries, head, entry.event)
    if timeline.rules.are_met_but_for_time(index, events) { return head }
  }

  none
}

fn try_episode(timeline: Timeline, position: Size, index: Size, head: Size) -> Check {
  require head < position < timeline.entries.size and index < timeline.rules.list.value.size

  spec trial = Choice { rule: index, head }

  claim if is_tried(timeline, position, trial) { result.is_true_of(timeline, position, trial) }

  prove timeline.entries[head].standing.first <= head

  entry = timeline.entries[position]
  found = obstacle(timeline.rules, timeline.entries, index, head, entry.event)
  prove if is_tried(timeline, position, trial) {
    (found is none) == fits(timeline.rules, timeline.entries[..position], index, head, entry.event)
  }

  prove if found is some(:unmet(condition)) {
    condition < timeline.rules.list.value[index].when.size
  }

  verdict = match found {
    some(reason) => detail(timeline, position, index, head, reason)
    none => rank(entry, index, head)
  }

  rule = timeline.rules.list.value[index]
  Check { rule: rule.name, episode: grouping.episode_id(timeline, head), verdict }
}

// The verdict on a rule and an episode that fit.
fn rank(entry: Entry, rule: Size, head: Size?) -> Verdict {
  choice = entry.choice else panic("a rule fits, so one was chosen")
  if choice.rule != rule { return :lost_on_rule_order }
  if choice.head == head { :chosen } else { :lost_on_recency }
}

fn detail(
  timeline: Timeline,
  position: Size,
  index: Size,
  head: Size,
  obstacle: Obstacle,
) -> Verdict {
  event = timeline.entries[position].event
  rule = timeline.rules.list.value[index]
  open_until = timeline.entries[head].standing.open_until
  match obstacle {
    :unmet(condition) => unmet(rule.when[condition], compared(timeline.entries, head, event))
    :still_open => :still_open(open_until)
    :closed => :closed(open_until)
    :closed_too_long(limit) => :closed_too_long(event.at - open_until, limit)
    :full(limit) => :full(limit)
    :used_up(limit) => :used_up(limit)
  }
}

fn unmet(condition: Condition, compared: Compared) -> Verdict {
  found: Found = match condition {
    :one_of(field, _) | :none_of(field, _) => :value(compared.value(field))
    :same(a, b) | :different(a, b) => :values(compared.value(a), compared.value(b))
    :within(_, anchor) | :beyond(_, anchor) => :gap(compared.time_since(anchor))
  }

  :unmet(condition, found)
}
