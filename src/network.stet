// A network that loses, delays and repeats messages. The same seed gives the same faults.
import random
import ./protocol { Kind, Message, Node }

pub type Percent = Int where 0 <= it <= 100

// Each message takes a random whole number of milliseconds in this range, so one can pass another.
pub data Delay { shortest: Duration, longest: Duration } where 0s <= shortest <= longest

pub const normal_delay = Delay { shortest: 100ms, longest: 100ms }

// A change to how the network treats the messages that are sent from then on.
pub type Fault =
  | loss(Percent)
  | repeats(Percent)
  | delay(Delay)
  | lose_next(Kind)
  | disconnect(Node)
  | reconnect(Node)

data Conditions {
  loss: Percent = 0,
  repeats: Percent = 0,
  delay: Delay = normal_delay,
  to_lose: List<Kind> = [],
  disconnected: List<Node> = [],
}

// `serial` keeps the packets that are due at the same time in the order that they were sent.
data Packet { due: Duration, serial: Size, message: Message }

pub type Network {
  rng: random.Rng,
  conditions: Conditions = Conditions {},
  in_flight: Heap<Packet> = Heap(),
  packets_sent: Size = 0,
}
  claim is_heap(@in_flight.items(), arrives_before)

// A copy of the message is on its way, and is due by that time.
pub spec fn Network.brings(self, message: Message, by_micros: Int) -> Bool {
  any packet in @in_flight.items() {
    packet.message == message and packet.due.micros() <= by_micros
  }
}

pub spec fn Network.has_nothing_before(self, time: Duration) -> Bool {
  every packet in @in_flight.items() { packet.due >= time }
}

pub fn Network.new(seed: u64) -> Network {
  claim result.has_nothing_before(0s)

  Network { rng: random.new(seed) }
}

pub fn Network.inject(edit self, fault: Fault) {
  claim identical(@in_flight, old @in_flight)

  edit conditions = @conditions
  match fault {
    :loss(percent) => conditions.loss = percent
    :repeats(percent) => conditions.repeats = percent
    :delay(delay) => conditions.delay = delay
    :lose_next(kind) => conditions.to_lose.push(kind)
    :disconnect(node) => conditions.disconnected.push_unique(node)
    :reconnect(node) => conditions.disconnected.retain(other => other != node)
  }
}

// Ends every fault. Messages that are already on their way still arrive when they were due.
pub fn Network.recover(edit self) {
  claim @delivers_within() == 100ms and identical(@in_flight, old @in_flight)

  @conditions = Conditions {}
}

// Returns the kind of each `lose_next` that's still set, in the order that they were given.
pub fn Network.kinds_to_lose(self) -> [Kind] { @conditions.to_lose }

// Returns how long a message that's sent now can take, or none if it may be lost.
pub fn Network.delivers_within(self) -> Duration? {
  // Whatever this excuses is left out of the simulator's deadline, and so out of its proof.
  claim if @conditions.loss == 0 and @conditions.to_lose == [] and @conditions.disconnected == [] {
    result == @conditions.delay.longest
  }

  conditions = @conditions
  may_lose = conditions.loss > 0 or conditions.to_lose.size > 0 or conditions.disconnected.size > 0
  if may_lose { none } else { conditions.delay.longest }
}

// Returns when each copy of the message will arrive. There's none if it's lost.
pub fn Network.send(edit self, message: Message, now: Duration) -> List<Duration> {
  // A network that promises a time keeps its promise, and makes the same one for the next message.
  claim if (old self).delivers_within() is some(longest) {
    @brings(message, now.micros() + longest.micros()) and @delivers_within() == longest
  }

  // Nothing that's on its way is dropped, and nothing arrives before it was sent.
  claim every other: Message, time: Int {
    if (old self).brings(other, time) { @brings(other, time) }
  }

  claim if (old self).has_nothing_before(now) { @has_nothing_before(now) }

  if @loses(message.kind) { return [] }
  copies = if @happens(@conditions.repeats) { 2 } else { 1 }
  var arrivals = List<Duration>()
  for _ in 0..copies {
    delay = @conditions.delay
    due = now + Duration.from_ms(@rng.between(delay.shortest.ms(), delay.longest.ms()))
    @in_flight.push(Packet { due, serial: @packets_sent, message }, arrives_before)
    @packets_sent += 1
    arrivals.push(due)
  }

  arrivals.sorted()
}

// Takes the next message off the network, with its time, if it arrives by `limit`.
pub fn Network.next_arrival(edit self, limit: Duration) -> (Duration, Message)? {
  // It gives the earliest message, on time, and leaves the others on their way.
  claim match result {
    none => identical(self, old self) and @has_nothing_before(limit)
    some((due, message)) => due <= limit
      and (old self).has_nothing_before(due)
      and @has_nothing_before(due)
      and (old self).brings(message, due.micros())
      and every other: Message, time: Int {
        if other != message and (old self).brings(other, time) { @brings(other, time) }
      }
  }

  claim @delivers_within() == (old self).delivers_within()

  if (try @in_flight.peek()).due > limit { return none }
  packet = try @in_flight.pop(arrives_before)
  (packet.due, packet.message)
}

fn Network.loses(edit self, kind: Kind) -> Bool {
  if @conditions.to_lose.find(kind) is some(index) {
    @conditions.to_lose.remove(index)
    return true
  }

  @conditions.disconnected.any(node => node == kind.from or node == kind.to)
    or @happens(@conditions.loss)
}

fn Network.happens(edit self, chance: Percent) -> Bool { @rng.below(100) < chance }

fn arrives_before(a: Packet, b: Packet) -> Bool { (a.due, a.serial) < (b.due, b.serial) }
