// Plays a whole stream whose times, and whose ticks, needn't be whole milliseconds.

import playout { Buffer, Counts, Item, Settings }

pub data Times { created: Duration, arrived: Duration }
pub data Outcome { counts: Counts, longest_lasting_delay: Duration }

// The items are numbered from 0. There's a tick at each step from 0, after what arrives at that
// time.
pub fn play(items: [Times], settings: Settings = Settings {}, step: Duration = 20ms) -> Outcome {
  var buffer = Buffer<Int>.new(settings), now = 0s, longest = buffer.lasting_delay()
  for sequence in List.filled_by(items.size, n => n).sorted_by(n => items[n].arrived) {
    Times { created, arrived } = items[sequence]
    while now < arrived {
      _ = buffer.tick(now)
      now += step
    }

    buffer.receive(Item { sequence, created, value: 0 }, arrived)
    longest = max(longest, buffer.lasting_delay())
  }

  while buffer.counts().waiting > 0 {
    _ = buffer.tick(now)
    now += step
  }

  Outcome { counts: buffer.counts(), longest_lasting_delay: longest }
}
