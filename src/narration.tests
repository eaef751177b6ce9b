import ./helpers { record_storm }

// The real controllers never give these verdicts, so no run of the command shows their words.
test explain {
  :unsafe(:cleared_while_loading) => "UNSAFE: departure is authorized while loading is permitted"
  :stuck(:leave)                  => "STUCK: a finished trailer wasn't cleared to leave in time, though the faults had ended"
}

test seconds {
  0s   => "0.000"
  50ms => "0.050"
  1h   => "3600.000"
}

test "a line has words for a lamp or a go just if it was acted on and its column hides it" (
  seed: u64,
) {
  for step in record_storm(seed, trailers: 4).steps {
    line = step_line(0s, step, []) else ""
    columns = line.words().list()
    lets_crew_in = step.after.allows(:finish) and not step.before.allows(:finish)
    lets_driver_go = step.after.allows(:leave) and not step.before.allows(:leave)
    expect line.contains("lights the lamp") == (lets_crew_in and columns is not [_, "on", ..])
    expect line.contains("shows go") == (lets_driver_go and columns is not [_, _, _, "go", ..])
  }
}
