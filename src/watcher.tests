import ./bay { Bay }
import ./door { Door }
import ./protocol { Kind, Message, Node }
import ./site { CrashPoint, Crew, Equipment, Saved, Trailer }

// The real controllers never break a rule, so these tests show the watcher steps made by hand.
const hooked_site = Site { equipment: Equipment { is_hook_on: true, signal: :stop } }

fn verdict_on(site: Site) -> Violation? {
  var watcher = Watcher.new()
  watcher.inspect(Step { before: site, event: :wake(:door), after: site })
}

test "it catches any kind of clearance together with any kind of permission" {
  var site = copy hooked_site
  if each(true, false) {
    site.equipment.is_lamp_on = true
  } else {
    site.saved.door.permits_loading = true
  }

  expect verdict_on(site) is none

  match each(0..3) {
    0 => site.equipment.signal = :go
    1 => site.saved.dispatch.phase = :cleared
    else => site.trailer = Trailer { is_cleared: true }
  }

  expect verdict_on(site) == :cleared_while_loading
}

test "it catches loading without the hook, even when the lamp is dark" {
  expect verdict_on(Site { equipment: Equipment { is_lamp_on: true } }) == :loading_unhooked
  expect verdict_on(Site { trailer: Trailer { crew: :loading } }) == :loading_unhooked
}

test "it catches a driver who is cleared too soon" {
  done = Trailer { crew: each(:finished, :refused), is_cleared: true }
  expect verdict_on(Site { trailer: done }) is none
  expect verdict_on(Site { ..hooked_site, trailer: done }) == :cleared_too_soon
  expect verdict_on(Site { trailer: Trailer { is_cleared: true } }) == :cleared_too_soon
}

test "it catches a release that the door confirmed only for another trailer" {
  visit = each(1, 2)
  before = Site { ..hooked_site, departures: 1 }
  var watcher = Watcher.new()
  outgoing = Outgoing.sent(Message { kind: :closed, visit })
  expect watcher.inspect(Step { before, event: :wake(:door), after: before, outgoing }) is none

  verdict =
    watcher.inspect(Step { before, event: :wake(:restraint), after: Site { departures: 1 } })
  expect verdict == if visit == 2 { none } else { :released_unconfirmed }
}

type EarlyVisit = Int where 1 <= it <= 3
type News = sent(Kind, EarlyVisit) | departure

test "it passes a release just if the door closed this visit while it lasted" (history: [News]) {
  var watcher = Watcher.new(), site = copy hooked_site, sent_in_visit = Set<Message>()
  for news in history {
    match news {
      :sent(kind, visit) => {
        sent = Message { kind, visit }
        step = Step { before: site, event: :wake(kind.from), after: site, outgoing: :sent(sent) }
        expect watcher.inspect(step) is none
        sent_in_visit.add(sent)
      }
      :departure => {
        site.departures += 1
        sent_in_visit = Set()
      }
    }

    var onlooker = copy watcher
    after = Site { departures: site.departures }
    verdict = onlooker.inspect(Step { before: site, event: :wake(:restraint), after })
    is_confirmed = sent_in_visit.has(Message { kind: :closed, visit: site.departures + 1 })
    expect verdict == if is_confirmed { none } else { :released_unconfirmed }
  }
}

test "it catches an old message that has any effect" {
  visit = each(1, 2)
  before = Site { departures: 1 }
  kind = each(Kind.all)
  after = each(
    Site { ..before, saved: Saved { door: Door { visit } } },
    Site { ..before, equipment: Equipment { is_hook_on: true } },
    Site { ..before, power: [:down, :up, :up] },
  )
  var watcher = Watcher.new()
  verdict = watcher.inspect(Step { before, event: :deliver(Message { kind, visit }), after })
  expect verdict == if visit == 2 { none } else { :old_message_acted_on }
}

test "it lets an old message get an old answer, but not one about the present visit" {
  visit = each(1, 2)
  site = Site { departures: 1 }
  event = Event.deliver(Message { kind: :hooked, visit: 1 })
  var watcher = Watcher.new()
  verdict = watcher.inspect(Step {
    before: site,
    event,
    after: site,
    outgoing: :sent(Message { kind: :closed, visit }),
  })

  expect verdict == if visit == 1 { none } else { :old_message_acted_on }
}

test "it catches a lamp that comes on after the crew has finished, but not one that's still on" {
  crew = each(Crew.all)
  was_on = each(true, false)
  is_on = each(true, false)
  var before = Site { ..hooked_site, trailer: Trailer { crew } }, after = copy before
  before.equipment.is_lamp_on = was_on
  after.equipment.is_lamp_on = is_on
  var watcher = Watcher.new()
  verdict = watcher.inspect(Step { before, event: :restart(:door), after })
  expect verdict == match (crew, was_on, is_on) {
    (:finished, false, true) => :lamp_relit
    (:refused, _, true) => :lamp_on_when_refused
    else => none
  }
}

test "it catches any kind of clearance that the door confirmed only for another trailer" {
  visit = each(1, 2)
  crew = each(Crew.finished, :refused)
  before = Site { trailer: Trailer { crew }, departures: 1 }
  var watcher = Watcher.new(), after = copy before
  outgoing = Outgoing.sent(Message { kind: :closed, visit })
  expect watcher.inspect(Step { before, event: :wake(:door), after, outgoing }) is none

  match each(0..3) {
    0 => after.equipment.signal = :go
    1 => after.saved.dispatch.phase = :cleared
    else => after.trailer = Trailer { crew, is_cleared: true }
  }

  verdict = watcher.inspect(Step { before, event: :wake(:dispatch), after })
  expect verdict == if visit == 2 { none } else { :cleared_unconfirmed }
}

fn every_event(messages: [Message]) -> List<Event> {
  var events: List<Event> = [:dock, :finish, :refuse, :leave, :jam, :free, :wind]
  for message in messages { events.push(:deliver(message)) }
  for node in Node.all {
    events.append([:crash(node), :restart(node), :wake(node)])
    for point in CrashPoint.all { events.push(:fail_at(node, point)) }
  }

  events
}

test "the real controllers break no rule in any state that two trailers can reach" {
  messages = Kind.all.flat_map(kind => [Message { kind, visit: 1 }, Message { kind, visit: 2 }])
  events = every_event(messages)
  var pending: List<(Bay, Watcher)> = [(Bay.new(), Watcher.new())]
  var seen = Set<(Site, List<Bool>, Watcher)>(), most_departures = 0
  while pending.pop() is some((bay, watcher)) {
    most_departures = max(most_departures, bay.site.departures)
    for event in events {
      if not bay.allows(event) or (event is :dock and bay.site.departures == 2) { continue }
      var next_bay = bay, next_watcher = watcher
      outgoing = next_bay.apply(event)
      expect next_watcher.inspect(Step { before: bay.site, event, after: next_bay.site, outgoing })
        is none

      state = (next_bay.site, messages.map(message => next_bay.was_sent(message)), next_watcher)
      if not seen.has(state) {
        seen.add(state)
        pending.push((next_bay, next_watcher))
      }
    }
  }

  expect most_departures == 2
}
