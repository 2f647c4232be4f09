// Erasing the episodes that are over.
part of episodes

// Erases each episode whose events are all before the cutoff, and that isn't open then. Returns
// their ids, in the order that they began. Each of their events leaves a withdrawal at the largest
// revision, which no record can displace. What's kept stays as it was, so an episode that a kept
// one depends on is kept too.
pub fn History.erase(edit self, cutoff: Moment) -> List<Text> {
  spec before = old self

  claim never panics
  claim identical(@timeline.rules, before.timeline.rules)

  // It returns episodes that were over, each once, in the order that they began.
  claim every id in result { erasing.is_over(before.timeline, id, cutoff) }
  claim result
    == grouping.beginnings(before.timeline, before.size())
      .filter(first => not @has_id(before.timeline.entries[first].event.id))
      .map(first => before.timeline.entries[first].event.id)

  // All of their events are withdrawn, and no other record changes.
  claim every position, entry in before.timeline.entries {
    if grouping.episode_at(before.timeline, position) is some(episode) and result.has(episode) {
      @record_named(entry.event.id) is some(:withdrawal(id, revision))
        and id == entry.event.id
        and revision == Int.max_value()
    } else {
      identical(@record_named(entry.event.id), :event(entry.event))
    }
  }

  // Each withdrawal is above its event, so a resend is stale and not a conflict.
  claim every entry in before.timeline.entries {
    @has_id(entry.event.id) or entry.event.revision < Int.max_value()
  }

  claim every id: Text {
    before.has_id(id) or identical(@record_named(id), before.record_named(id))
  }

  // What's kept is as it was.
  claim every entry in @timeline.entries {
    grouping.placement_named(@timeline, entry.event.id)
        == grouping.placement_named(before.timeline, entry.event.id)
      and grouping.episode_named(@timeline, entry.event.id)
        == grouping.episode_named(before.timeline, entry.event.id)
  }

  // What's kept is what `held_back` goes by, and nothing is kept without a reason.
  claim every position, entry in before.timeline.entries {
    @has_id(entry.event.id) == erasing.survivors(before.timeline, cutoff)[position]
  }

  claim every position in 0..before.size() {
    survives = before.timeline.entries.map(entry => @has_id(entry.event.id))
    not survives[position]
      or erasing.has_reason_to_stay(before.timeline, survives, position, cutoff)
  }

  stays = erasing.survivors(@timeline, cutoff)
  erased = @episodes_marked(stays.map(is_kept => not is_kept))
  withdrawals = @withdrawals_for(stays)
  @revise(@first_affected(withdrawals), withdrawals)

  prove every position, entry in before.timeline.entries {
    if stays[position] {
      identical(@record_named(entry.event.id), :event(entry.event))
    } else {
      @record_named(entry.event.id) is some(:withdrawal(id, revision))
        and id == entry.event.id
        and revision == Int.max_value()
    }
  }

  prove every position, entry in before.timeline.entries {
    @has_id(entry.event.id) == stays[position]
  }

  prove every position, entry in before.timeline.entries {
    not stays[position] or any other in @timeline.entries { identical(entry.event, other.event) }
  }

  proof remainder.the_rest_is_unchanged(before.timeline, @timeline, stays)
  prove every position in 0..stays.size {
    grouping.episode_at(before.timeline, position) is some(episode)
      and erased.has(episode) != stays[position]
  } by {
    remainder.episodes_stay_whole(before.timeline, stays, position)
    timeline.first_begins(before.timeline, position)
  }

  erased
}

// The ids of the episodes that are over by the cutoff but that `erase` keeps, in the order that
// they began. It's the same list before erasing at that cutoff and after.
pub fn History.held_back(self, cutoff: Moment) -> List<Text> {
  spec survives = erasing.survivors(@timeline, cutoff)

  claim never panics
  claim result
    == grouping.beginnings(@timeline, @size())
      .filter(first => {
        survives[first] and erasing.is_over(@timeline, @timeline.entries[first].event.id, cutoff)
      })
      .map(first => @timeline.entries[first].event.id)

  claim every id: Text {
    result.has(id)
      == (erasing.is_over(@timeline, id, cutoff) and any position, entry in @timeline.entries {
        entry.event.id == id and entry.standing.first == position and survives[position]
      })
  }

  stays = erasing.survivors(@timeline, cutoff)
  over = erasing.episodes_over(@timeline, cutoff)
  @episodes_marked(List.filled_by(@size(), first => stays[first] and over[first]))
}

// The ids of the episodes whose first entries are marked, in the order that they began.
fn History.episodes_marked(self, marks: [Bool]) -> List<Text> {
  proved require marks.size == @size()
  claim result == grouping.beginnings(@timeline, @size())
    .filter(first => marks[first])
    .map(first => @timeline.entries[first].event.id)
  claim every id: Text {
    result.has(id) == any position, entry in @timeline.entries {
      entry.event.id == id and entry.standing.first == position and marks[position]
    }
  }

  var ids = List<Text>()
  for position, entry in @timeline.entries {
    invariant ids == grouping.beginnings(@timeline, position)
      .filter(first => marks[first])
      .map(first => @timeline.entries[first].event.id)

    if entry.standing.first == position and marks[position] { ids.push(entry.event.id) }
  }

  ids
}

// A withdrawal for each event that doesn't stay, by id.
fn History.withdrawals_for(self, stays: [Bool]) -> Map<Text, Record> {
  proved require stays.size == @size()
  claim every id, record in result { record.id() == id and @has_id(id) }
  claim every position, entry in @timeline.entries {
    if stays[position] {
      not result.has(entry.event.id)
    } else {
      result.get(entry.event.id) is some(:withdrawal(_, revision)) and revision == Int.max_value()
    }
  }

  prove @timeline.has_distinct_ids()
  var withdrawals = Map<Text, Record>()
  for position, entry in @timeline.entries {
    event = entry.event
    if not stays[position] {
      withdrawals[event.id] = :withdrawal(event.id, erasing.erased_revision)
    }
  }

  withdrawals
}
