import ./helpers { play }

fn loading_site() -> Site {
  var site = Site {}
  play(edit site, :dock)
  play(edit site, :wake(:dispatch))
  site
}

fn cleared_site() -> Site {
  var site = loading_site()
  play(edit site, :finish)
  play(edit site, :wake(:door))
  site
}

test "a trailer docks, loads and leaves" {
  expect loading_site().equipment == Equipment { is_lamp_on: true, is_hook_on: true, signal: :stop }
  expect not loading_site().allows(:leave)

  var site = cleared_site()
  expect site.equipment == Equipment { is_lamp_on: false, is_hook_on: false, signal: :go }
  play(edit site, :leave)
  expect site.departures == 1 and not site.allows(:dock)
  play(edit site, :wake(:dispatch))
  expect site.allows(:dock)
}

test "a crash darkens the lamp and the signal, but the hook and the forklift stay" {
  var site = loading_site()
  for node in Node.all { play(edit site, :crash(node)) }
  expect site.equipment == Equipment { is_lamp_on: false, is_hook_on: true, signal: :dark }
  expect site.trailer?.crew == :loading

  for node in Node.all { play(edit site, :restart(node)) }
  expect site == loading_site()
}

test "a controller that's down hears nothing" {
  var site = loading_site()
  play(edit site, :crash(:restraint))
  play(edit site, :finish)
  play(edit site, :wake(:door))
  expect site.equipment.is_hook_on and site.saved.restraint.is_holding
}

test "a failing controller gets only as far as its crash point" {
  point = each(CrashPoint.all)
  var site = loading_site()
  play(edit site, :fail_at(:restraint, point))
  play(edit site, :wake(:restraint))
  expect not site.is_down(:restraint)  // It has had nothing to save so far.

  play(edit site, :finish)
  play(edit site, :wake(:door))
  expect site.is_down(:restraint)
  expect site.saved.restraint.is_holding == (point == :before_save)
  expect site.equipment.is_hook_on == (point != :before_send)
  expect site.equipment.signal == :stop
}

test "a cleared trailer can leave while dispatch is down, but the next one can't dock" {
  var site = cleared_site()
  play(edit site, :crash(:dispatch))
  play(edit site, :leave)
  expect not site.allows(:dock)
  play(edit site, :restart(:dispatch))
  expect not site.allows(:dock)
  play(edit site, :wake(:dispatch))
  expect site.allows(:dock)
}

test "each of a visit's seven decisions can be cut short at each crash point" {
  point = each(CrashPoint.all)
  var site = Site {}, decisions = 0
  for (event, sensor) in [(Event.dock, Node.dispatch), (:finish, :door), (:leave, :dispatch)] {
    _ = site.apply(event)
    var next: Event? = :wake(sensor)
    while next is some(step) {
      node = if step is :deliver(message) { message.kind.to } else { sensor }
      before = copy site
      var failed = copy site
      _ = failed.apply(:fail_at(node, point))
      expect failed.apply(step) is :nothing
      next = site.apply(step).message().map(message => Event.deliver(message))

      // It's as if the controller had crashed just before the step, or else just after it.
      var expected = if point is :before_send { copy site } else { copy before }
      if point is :before_output { expected.saved = site.saved }
      _ = expected.apply(:crash(node))
      expect failed == expected
      decisions += 1
    }
  }

  expect decisions == 7
}
