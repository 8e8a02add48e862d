import ../config { Settings }

// A sender that makes an item every 20 ms, and the estimator that hears from it.
type Link { estimator: Estimator, created: Duration = 0s }

fn Link.new(settings: ValidSettings = Settings {}) -> Link {
  Link { estimator: Estimator(settings) }
}

// Sends items for a length of time, taking their trip times from the list in turn.
fn Link.send(edit self, length: Duration, trips: [Duration]) {
  for n in 0..length / 20ms {
    _ = @estimator.observe(@created, @created + trips[n % trips.size])
    @created += 20ms
  }
}

fn Link.delay(self) -> Duration { @estimator.lasting_delay() }

test "the initial lateness holds until there are enough items to judge by" {
  var link = Link()
  expect link.delay() == 60ms
  link.send(900ms, [30ms])
  expect link.delay() == 60ms
  link.send(100ms, [30ms])
  expect link.delay() == 0ms
}

test "the delay covers the jitter, rounded up, whatever the offset between the clocks" {
  offset = each(0s, -1000h, 500_000h)
  var link = Link()
  link.send(5s, [offset + 30ms, offset + 52ms, offset + 41ms])
  expect link.delay() == 25ms
}

test "the delay keeps to its bounds" {
  var link = Link(Settings { min_delay: 12ms, max_delay: 33ms })
  link.send(5s, [0ms])
  expect link.delay() == 12ms
  link.send(5s, [0ms, 50ms])
  expect link.delay() == 33ms
}

test "the delay rises quickly with the jitter, and falls as that fades" {
  var link = Link()
  link.send(20s, [0ms, 10ms])
  link.send(500ms, [0ms, 50ms])
  expect link.delay() == 50ms
  link.send(10s, [0ms, 10ms])
  expect link.delay() == 10ms
}

test "a slower route moves into the baseline, and out of the delay" {
  var link = Link()
  link.send(20s, [0ms, 10ms])
  link.send(5s, [200ms, 210ms])
  expect link.delay() == 210ms
  link.send(10s, [200ms, 210ms])
  expect link.delay() == 10ms and link.estimator.baseline.fastest == 200ms
}
