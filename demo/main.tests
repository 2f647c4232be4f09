import system { FakeLog, FakeStdout }

test "Ann's late tap joins her two journeys into one" {
  var stdout = FakeStdout.new()
  code = with Console = edit stdout, Log = FakeLog.new() { main() }
  expect code == 0
  expect stdout.out.utf8_lossy() == """
    Ann: a1 starts an episode, since no rule applies
    Bo: b1 starts an episode, since no rule applies
    Ann: a3 starts an episode, since no rule applies
    Bo: b2 reopens b1, by "disruption"
    Bo: b3 starts an episode in place of b1, by "airport"
    Ann: a2 continues a1, by "transfer"
      so now a3 continues a1, by "transfer"
      and journey a3 is gone
    Ann: a4 starts an episode, since no rule applies

    Ann's journey a1: a1, a2, a3
    Ann's journey a4: a4
    Bo's journey b1: b1, b2 (replaced by b3)
    Bo's journey b3: b3

    a4 starts an episode, since no rule applies
      "airport": needs "line" to be "Airport", but it's "3"
      "transfer" on a1: it has reached the limit of 3 events
      "disruption": needs the kind to be "shuttle", but it's "bus"

    """
}
