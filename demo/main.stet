// Plays a simulated voice call, and draws each tick as one character.

import playout { Action, Buffer, Settings }
import ./network { Frame, Packet, Scene, frame_length }

const scenes: List<Scene> = [
  Scene { title: "A calm network", length: 4s, jitter: 3ms },
  Scene { title: "One stall of 300 ms", length: 8s, jitter: 3ms, stall: 300ms },
  Scene { title: "Congestion", length: 8s, jitter: 30ms, loss: 0.01 },
  Scene { title: "Calm again, with hold music", length: 10s, jitter: 3ms, has_pauses: false },
]

fn main() {
  // The call is only 30 seconds long, so this forgets sooner than the defaults do.
  settings = Settings { interval: frame_length, memory: 100, spike_spacing: 5s }
  var buffer = Buffer<Frame>.new(settings)
  var packets = Deque.of(network.simulate_call(scenes, seed: 3)), now = 0s

  Console.print("= play   ~ stretch   > skip   ? cover a missing item   . cover a pause")
  for scene in scenes {
    Console.print("\n{scene.title.pad_end(50)}   delay lasting")
    for _ in 0..scene.length / 1s {
      var row = ""
      for _ in 0..1s / frame_length {
        deliver(edit packets, edit buffer, now)
        row.add(symbol(buffer.tick(now)))
        now += frame_length
      }

      delay = buffer.delay().map(column) else "       -"
      Console.print("{row}{delay}{column(buffer.lasting_delay())}")
    }
  }

  Console.print("\n{buffer.counts()}")
}

// Passes in the packets that have arrived by now.
fn deliver(edit packets: Deque<Packet>, edit buffer: Buffer<Frame>, now: Duration) {
  while packets.first() is some(packet) and packet.arrived <= now {
    buffer.receive(packet.item, packet.arrived)
    if packet.ends_phrase { buffer.mark_pause(after: packet.item.sequence) }
    packets.pop_front()
  }
}

fn symbol(action: Action<Frame>) -> Text {
  match action {
    :play(_) => "="
    :stretch => "~"
    :skip(_, _) => ">"
    :cover(:missing) => "?"
    :cover(:pause) => "."
  }
}

fn column(time: Duration) -> Text { "{time.ms()} ms".pad_start(8) }
