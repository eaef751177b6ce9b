// The real controllers never give these verdicts, so no run of the command shows their words.
test explain {
  :unsafe(:cleared_while_loading), Site {} => "UNSAFE: departure is authorized while loading is permitted"
  :stuck(:leave), Site {}                  => "STUCK: a finished trailer wasn't cleared to leave in time, though the faults had ended"
}

test seconds {
  0s   => "0.000"
  50ms => "0.050"
  1h   => "3600.000"
}
