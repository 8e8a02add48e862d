// Plays a list of packets through an RTP receiver, and keeps what each tick said.

import playout { Gap }
import playout/rtp { Action, Packet, Receiver }

// Packet n of a steady call at 8,000 Hz. Its value is n, whatever is done to its header.
pub fn packet(n: Int) -> Packet<Int> {
  Packet {
    source: 1,
    number: u16.wrap(n),
    timestamp: u32.wrap(160 * n),
    value: n,
    arrived: 20ms * n,
  }
}

pub fn packets(from: Int, to: Int) -> List<Packet<Int>> {
  List.filled_by(to - from + 1, at => packet(from + at))
}

// There's a tick every 20 ms from 0, after the packets that arrive at that time.
pub data Wire {
  receiver: Receiver<Int>,
  arrivals: Deque<Packet<Int>>,
  actions: List<Action<Int>> = [],
}

pub fn Wire.new(arrivals: [Packet<Int>]) -> Wire {
  Wire {
    receiver: Receiver.new(8000),
    arrivals: Deque.of(arrivals.sorted_by(each => each.arrived)),
  }
}

// Makes every call up to this time, which may be between two ticks.
pub fn Wire.run_to(edit self, end: Duration) {
  while 20ms * @actions.size <= end {
    now = 20ms * @actions.size
    @receive_until(now)
    @actions.push(@receiver.tick(now))
  }

  @receive_until(end)
}

fn Wire.receive_until(edit self, time: Duration) {
  while @arrivals.first() is some(next) and next.arrived <= time {
    @receiver.receive(next)
    @arrivals.pop_front()
  }
}

// Each packet that has played, and when.
pub fn Wire.plays(self) -> List<(Duration, Packet<Int>)> {
  var plays = List<(Duration, Packet<Int>)>()
  for at, action in @actions {
    if action is :play(played) | :skip(_, some(played)) { plays.push((20ms * at, played)) }
  }

  plays
}

// What `plays` returns if each packet n plays at 20n + 60.
pub fn on_time(sent: [Packet<Int>]) -> List<(Duration, Packet<Int>)> {
  sent.map(each => (20ms * each.value + 60ms, each))
}

// Whether every tick from one time to another covered this kind of gap.
pub fn Wire.covers(self, gap: Gap, from: Duration, to: Duration) -> Bool {
  @actions[from / 20ms..to / 20ms + 1].all(action => action == :cover(gap))
}

// A plain buffer's action, with the packet that each item holds in its place.
pub fn as_packets(action: playout.Action<Packet<Int>>) -> Action<Int> {
  match action {
    :play(item) => :play(item.value)
    :stretch => :stretch
    :skip(items, next) => :skip(items.map(item => item.value), next?.value)
    :cover(gap) => :cover(gap)
  }
}
