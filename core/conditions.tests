fn Condition.meets(self, compared: Compared) -> Bool {
  @is_met(compared, value => @value_set().has(value))
}

fn holds(condition: Condition) -> Bool {
  first = Event.new("a", Moment.epoch(), "bus", [("from", "Dock"), ("to", "Mill")])
  latest = Event.new("b", Moment.epoch() + 20m, "rail", [("from", "Mill"), ("to", "Park")])
  new = Event.new("c", Moment.epoch() + 50m, "bus", [("from", "Park"), ("to", "Dock")])
  condition.meets(Compared { new, first, latest })
}

test "each field reads its own event" {
  expect holds(:same(:new_kind, :first_kind)) and holds(:different(:new_kind, :latest_kind))
  expect holds(:same(:new("from"), :latest("to"))) and holds(:same(:new("to"), :first("from")))
  expect not holds(:same(:new("from"), :first("from")))
  expect not holds(:different(:first("to"), :latest("from")))
}

test "a value is looked for in a list, exactly as it's spelled" {
  expect holds(:one_of(:latest_kind, ["tram", "rail"])) and not holds(:one_of(:new_kind, ["Bus"]))
  expect holds(:none_of(:new("to"), ["Mill"])) and not holds(:none_of(:new("to"), ["Mill", "Dock"]))
  expect not holds(:one_of(:new_kind, [])) and holds(:none_of(:new_kind, []))
}

test "no condition holds of a missing attribute" {
  expect not holds(:same(:new("zone"), :first("zone")))
  expect not holds(:different(:new("from"), :first("zone")))
  expect not holds(:different(:new("zone"), :first("from")))
  expect not holds(:one_of(:new("zone"), [""])) and not holds(:none_of(:new("zone"), ["1"]))
}

test "a time limit includes its last instant" {
  expect holds(:within(50m, :first)) and not holds(:within(50m - 1us, :first))
  expect holds(:beyond(30m - 1us, :latest)) and not holds(:beyond(30m, :latest))
}

test "a condition that needs no episode ignores it" (condition: Condition, new: Event, old: Event) {
  if condition.needs_episode() { return }
  expect condition.meets(Compared { new, first: old, latest: old })
    == condition.meets(Compared.alone(new))
}
