// Erasing the episodes that are over.
part of episodes

// Erases each episode whose events are all before the cutoff, and that isn't open then. Returns
// their ids, in the order that they began. Each of their events leaves a withdrawal, one revision
// above its own. What's kept stays as it was, so an episode that a kept one depends on is kept too.
pub fn History.erase(edit self, cutoff: Moment) -> List<Text> {
  stays = erasing.survivors(@timeline, cutoff)
  var erased = List<Text>(), withdrawals = Map<Text, Record>()
  for position, entry in @timeline.entries {
    if stays[position] { continue }
    id = entry.event.id
    withdrawals[id] = :withdrawal(id, entry.event.revision + 1)
    if entry.standing.first == position { erased.push(id) }
  }

  @revise(@first_affected(withdrawals), withdrawals)
  erased
}
