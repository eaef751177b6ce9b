import ./protocol { Message }
import ./site { Event, Site }

test "it counts every step, and the arrivals whose trailer has left" {
  site = Site { departures: 2 }
  var tally = Tally.new()
  with Trace = edit tally {
    for visit in 1..=3 {
      event = Event.deliver(Message { kind: :closed, visit })
      Trace.step(0s, Step { before: site, event, after: site }, [])
    }
  }

  expect tally.report().contains(" 3  steps checked\n")
  expect tally.report().contains(" 2  arrivals from an earlier visit\n")
}
