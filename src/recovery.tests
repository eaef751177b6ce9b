import ./site

test "recovery alone takes trailers through, though every message before it is lost" {
  var bay = Bay.new()
  for _ in 0..2 {
    for event in [site.Event.dock, :finish, :leave] {
      _ = bay.apply(event)
      for node in Node.all {
        _ = bay.apply(:wake(node))
        _ = bay.apply(:crash(node))
      }

      recover(edit bay)
    }
  }

  expect bay.site.departures == 2
}
