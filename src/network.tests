fn Network.drain(edit self) -> List<T> {
  var messages = List<T>()
  for _ in 0..max_delay_ticks {
    for packet in take @tick() { messages.push(take packet.message) }
  }

  messages
}

// Sends the numbers below 100, and returns what arrives.
fn send_hundred(faults: Faults) -> List<Int> {
  var network = Network.new<Int>(), rng = random.new(1)
  for message in 0..100 {
    network.send(Packet { from: 0, to: 1, message }, faults, edit rng)
  }

  arrived = network.drain()
  expect arrived.size == network.sent - network.lost + network.repeated
  arrived
}

test "without faults, every packet arrives once, but out of order" {
  arrived = send_hundred(no_faults)
  expect not arrived.is_sorted()
  expect arrived.sorted() == List.filled_by(100, i => i)
}

test "packets are lost and repeated as often as was asked" {
  expect send_hundred(Faults { ..no_faults, loss: 100 }).is_empty()
  expect 35 <= send_hundred(Faults { ..no_faults, loss: 50 }).size <= 65
  expect send_hundred(Faults { ..no_faults, repeat: 100 }).size == 200
}

test "a partition stops only the packets that cross it, until it heals" {
  var network = Network.new<Int>(), rng = random.new(1)
  for to in 1..4 {
    network.send(Packet { from: 0, to, message: to }, no_faults, edit rng)
  }

  network.partition([0, 2])
  expect network.drain() == [2]

  network.heal()
  network.send(Packet { from: 0, to: 1, message: 1 }, no_faults, edit rng)
  expect network.drain() == [1]
}

test "a packet takes 1 to 5 ticks" {
  var network = Network.new<Int>(), rng = random.new(1)
  for message in 0..100 {
    network.send(Packet { from: 0, to: 1, message }, no_faults, edit rng)
  }

  arrivals = List.filled_by(5, _ => network.tick().size)
  expect not arrivals.has(0) and arrivals.sum() == 100
}
