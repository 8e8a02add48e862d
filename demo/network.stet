// A made-up caller and network, which stand in for a socket.

import playout { Item }
import random

pub const frame_length = 20ms

// A real frame would hold sound. This one holds nothing.
pub data Frame {}

pub data Packet { item: Item<Frame>, ends_phrase: Bool, arrived: Duration }

// A part of the call.
pub data Scene {
  title: Text = "",
  length: Duration,

  // The mean of each packet's extra travel time, which has an exponential distribution.
  jitter: Duration,

  // Nothing gets through for this long, at the start.
  stall: Duration = 0s,
  loss: F64 = 0.0,
  has_pauses: Bool = true,
}

// The packets that get through, in order of arrival.
pub fn simulate_call(scenes: [Scene], seed: Int) -> List<Packet> {
  var rng = random.new(seed), packets = List<Packet>()
  var sequence = 0, created = 0s, start = 0s
  for scene in scenes {
    while created < start + scene.length {
      sent = max(created, start + scene.stall)
      arrived = sent + 30ms + exponential(edit rng, scene.jitter)
      ends_phrase = scene.has_pauses and rng.chance(0.015)
      if not rng.chance(scene.loss) {
        packets.push(Packet {
          item: Item { sequence, created, value: Frame {} },
          ends_phrase,
          arrived,
        })
      }

      sequence += 1
      created += frame_length * if ends_phrase { rng.between(10, 40) } else { 1 }
    }

    start += scene.length
  }

  packets.sorted_by(packet => packet.arrived)
}

fn exponential(edit rng: random.Rng, mean: Duration) -> Duration {
  seconds = -(1.0 - rng.float()).ln() * mean.float_seconds()
  Duration.from_float_seconds(seconds) else panic("the logarithm of a positive number is finite")
}
