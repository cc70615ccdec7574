// A simulated network that loses, repeats, delays and reorders packets, and can be split in two.
import random

pub type Percent = Int where 0 <= it <= 100

pub data Faults {
  loss: Percent,    // Of the packets that are sent.
  repeat: Percent,  // Of the packets that are sent.
  crash: Percent,   // Of the running nodes, at each tick.
}

pub const no_faults = Faults { loss: 0, repeat: 0, crash: 0 }
pub const max_delay_ticks = 5

pub data Packet<T> { from: Int, to: Int, message: T }

pub type Network<T> {
  pub readonly in_flight: Map<Int, List<Packet<T>>>,  // By the tick at which they arrive.
  cut_off: Set<Int>,                                  // These nodes can only reach each other.
  pub readonly ticks: Int = 0,
  pub readonly sent: Int = 0,
  pub readonly lost: Int = 0,
  pub readonly repeated: Int = 0,
}

pub fn happens(chance: Percent, edit rng: random.Rng) -> Bool { rng.below(100) < chance }

pub fn Network.new<T>() -> Network<T> { Network { in_flight: Map(), cut_off: Set() } }

pub fn Network.partition(edit self, nodes: [Int]) { @cut_off = Set.of(nodes) }

pub fn Network.heal(edit self) { @cut_off.clear() }

pub fn Network.send<T: Copy>(
  edit self,
  take packet: Packet<T>,
  faults: Faults,
  edit rng: random.Rng,
) {
  @sent += 1
  if happens(faults.loss, edit rng) {
    @lost += 1
    return
  }

  if happens(faults.repeat, edit rng) {
    @repeated += 1
    @schedule(packet, edit rng)
  }

  @schedule(packet, edit rng)
}

fn Network.schedule(edit self, take packet: Packet<T>, edit rng: random.Rng) {
  arrival = @ticks + 1 + rng.below(max_delay_ticks)
  @in_flight.get_or_insert(arrival, []).push(packet)
}

// Moves on by one tick, and returns the packets that arrive. A partition also stops those that were
// sent before it began.
pub fn Network.tick(edit self) -> List<Packet<T>> {
  @ticks += 1
  var arriving = @in_flight.swap_remove(@ticks) else return []
  due = arriving.size
  arriving.retain(packet => @cut_off.has(packet.from) == @cut_off.has(packet.to))
  @lost += due - arriving.size
  arriving
}
