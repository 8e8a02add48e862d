// Plays a list of arrivals through a buffer, and writes down what each tick said.

import playout { Action, Buffer, Item, Settings }

// Its times are in milliseconds.
pub data Arrival { sequence: Int, created: Int, arrived: Int }

// Items that are made 20 ms apart, and take these times to arrive. One that takes none is lost.
pub fn spurt(trips: [Int?], first: Int = 0, start: Int = 0) -> List<Arrival> {
  var arrivals = List<Arrival>()
  for at, trip in trips {
    created = start + at * 20
    if trip is some(ms) {
      arrivals.push(Arrival { sequence: first + at, created, arrived: created + ms })
    }
  }

  arrivals
}

pub data Script { buffer: Buffer<Int>, arrivals: Deque<Arrival>, now: Int = 0 }

pub fn Script.new(arrivals: [Arrival], settings: Settings = Settings {}) -> Script {
  Script {
    buffer: Buffer.new(settings),
    arrivals: Deque.of(arrivals.sorted_by(arrival => arrival.arrived)),
  }
}

fn Script.receive_until(edit self, time: Int) {
  while @arrivals.first() is some(next) and next.arrived <= time {
    item = Item { sequence: next.sequence, created: next.created * 1ms, value: next.sequence }
    @buffer.receive(item, next.arrived * 1ms)
    @arrivals.pop_front()
  }
}

pub fn Script.tick(edit self) -> Action<Int> {
  @receive_until(@now)
  action = @buffer.tick(@now * 1ms)
  @now += 20
  action
}

// Makes every call up to this time, which may be between two ticks.
pub fn Script.run_to(edit self, time: Int) {
  while @now <= time { _ = @tick() }
  @receive_until(time)
}

pub fn Script.is_over(self) -> Bool { @arrivals.is_empty() and @buffer.counts().waiting == 0 }

// A word for each tick: "7" plays, "~" stretches, "[5, 6]7" skips, "?" covers for a missing item
// and "." covers a pause.
pub fn Script.ticks(edit self, count: Size) -> Text {
  List.filled_by(count, _ => word(@tick())).join(" ")
}

fn word(action: Action<Int>) -> Text {
  match action {
    :play(item) => "{item.value}"
    :stretch => "~"
    :skip(items, some(next)) => "{items.map(item => item.value)}{next.value}"
    :skip(items, none) => "{items.map(item => item.value)}?"
    :cover(:missing) => "?"
    :cover(:pause) => "."
  }
}
