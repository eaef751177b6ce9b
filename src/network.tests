const hooked = Message { kind: :hooked, visit: 1 }
const released = Message { kind: :released, visit: 1 }

// Sends a message for each of visits 1 to 1,000, and returns what arrives.
fn arrivals_with(fault: Fault, seed: u64) -> List<(Duration, Message)> {
  var network = Network.new(seed), arrivals = List<(Duration, Message)>()
  network.inject(fault)
  for visit in 1..=1000 { _ = network.send(Message { kind: :docked, visit }, 0s) }
  while network.next_arrival(1h) is some(arrival) { arrivals.push(arrival) }
  arrivals
}

test "a healthy network delivers each message once, in order and on time" {
  var network = Network.new(1)
  expect network.delivers_within() == 100ms
  expect network.send(released, 1s) == [1.1s] and network.send(hooked, 1s) == [1.1s]
  expect network.next_arrival(1099ms) is none
  expect network.next_arrival(1.1s) == (1.1s, released)
  expect network.next_arrival(1.1s) == (1.1s, hooked)
  expect network.next_arrival(1h) is none
}

test "it loses and repeats about as many as it's told to" {
  expect arrivals_with(:loss(0), 1).size == 1000
  expect 650 < arrivals_with(:loss(30), 1).size < 750
  expect arrivals_with(:loss(100), 1).size == 0
  expect 1250 < arrivals_with(:repeats(30), 1).size < 1350
  expect arrivals_with(:repeats(100), 1).size == 2000
}

test "delays stay in their range, and reorder messages" (seed: u64) {
  arrivals = arrivals_with(:delay(Delay { shortest: 1s, longest: 3s }), seed)
  expect arrivals.all(((due, _)) => 1s <= due <= 3s)
  expect arrivals.map(((due, _)) => due).is_sorted()
  expect not arrivals.map(((_, message)) => message.visit).is_sorted()
}

test "it loses just the next message of a kind" {
  var network = Network.new(1)
  network.inject(:lose_next(:hooked))
  expect network.delivers_within() is none
  expect [released, hooked, hooked].map(message => network.send(message, 0s).size) == [1, 0, 1]
  expect network.delivers_within() == 100ms
}

test "a disconnected controller can't send or be sent to, until it's mended" {
  var network = Network.new(1)
  network.inject(:disconnect(:door))
  closed = Message { kind: :closed, visit: 1 }
  expect [hooked, closed, released].map(message => network.send(message, 0s).size) == [0, 0, 1]
  expect network.delivers_within() is none

  if each(true, false) { network.inject(:reconnect(:door)) } else { network.recover() }
  expect network.send(hooked, 0s).size == 1
}

test "messages that are due together arrive in the order that they were sent" {
  visits = arrivals_with(:loss(0), 1).map(((_, message)) => message.visit)
  expect visits.size == 1000 and visits.is_sorted()
}

test "a message that's on its way arrives when it was due, whatever changes" {
  var network = Network.new(1)
  network.inject(:delay(Delay { shortest: 5s, longest: 5s }))
  _ = network.send(hooked, 0s)
  for fault in [Fault.loss(100), :lose_next(:hooked), :disconnect(:door), :delay(normal_delay)] {
    network.inject(fault)
  }

  if each(true, false) { network.recover() }
  expect network.next_arrival(1h) == (5s, hooked)
}

test "recovery ends every fault" (faults: List<Fault>) {
  var network = Network.new(1)
  for fault in faults { network.inject(fault) }
  network.recover()
  for kind in Kind.all {
    expect network.send(Message { kind, visit: 1 }, 0s) == [100ms]
  }
}

test "it promises a time exactly when none of its faults can lose a message" (faults: List<Fault>) {
  var network = Network.new(1)
  var loss = 0, longest = 100ms, is_loss_planned = false, is_cut_off = [false; 3]
  for fault in faults {
    network.inject(fault)
    match fault {
      :loss(percent) => loss = percent
      :repeats(_) => {}
      :delay(delay) => longest = delay.longest
      :lose_next(_) => is_loss_planned = true
      :disconnect(node) => is_cut_off[Int(node)] = true
      :reconnect(node) => is_cut_off[Int(node)] = false
    }

    may_lose = loss > 0 or is_loss_planned or is_cut_off.has(true)
    expect network.delivers_within() == if may_lose { none } else { longest }
  }
}

test "reconnecting one controller leaves another cut off" {
  var network = Network.new(1)
  for fault in [Fault.disconnect(:door), :disconnect(:dispatch), :reconnect(:door)] {
    network.inject(fault)
  }

  expect [hooked, released].map(message => network.send(message, 0s).size) == [1, 0]
}
