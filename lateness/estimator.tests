import ../config { Settings }

// A sender that makes an item every 20 ms, and the estimator that hears from it.
type Link { estimator: Estimator, created: Duration = 0s }

fn Link.new(settings: ValidSettings = Settings {}) -> Link {
  Link { estimator: Estimator(settings) }
}

// Sends items for a length of time, taking their trip times from the list in turn.
fn Link.send(edit self, length: Duration, trips: [Duration]) {
  for n in 0..length / 20ms {
    _ = @estimator.observe(@created, @created + trips[n % trips.size], is_expiring: false)
    @created += 20ms
  }
}

fn Link.delay(self) -> Duration { @estimator.lasting_delay() }

test "the initial lateness holds until there are enough items to judge by" {
  var link = Link()
  expect link.delay() == 60ms
  link.send(900ms, [30ms])
  expect link.delay() == 60ms
  link.send(100ms, [30ms])
  expect link.delay() == 0ms
}

test "the delay covers the jitter, rounded up, whatever the offset between the clocks" {
  offset = each(0s, -1000h, 500_000h)
  var link = Link()
  link.send(5s, [offset + 30ms, offset + 52ms, offset + 41ms])
  expect link.delay() == 25ms
}

test "the delay keeps to its bounds" {
  var link = Link(Settings { min_delay: 12ms, max_delay: 33ms })
  link.send(5s, [0ms])
  expect link.delay() == 12ms
  link.send(5s, [0ms, 50ms])
  expect link.delay() == 33ms
}

test "lateness that the minimum allows for doesn't raise the delay" {
  var link = Link(Settings { min_delay: 12ms })
  link.send(5s, [0ms, 11ms])
  expect link.delay() == 12ms
}

test "the delay rises quickly with the jitter, and falls as that fades" {
  var link = Link()
  link.send(20s, [0ms, 10ms])
  link.send(500ms + Settings {}.spike_onset, [0ms, 50ms])
  expect link.delay() == 50ms
  link.send(10s, [0ms, 10ms])
  expect link.delay() == 10ms
}

test "a slower route moves into the baseline, and out of the delay" {
  var link = Link()
  link.send(20s, [0ms, 10ms])
  link.send(5s, [200ms, 210ms])
  expect link.delay() == 210ms
  link.send(10s, [200ms, 210ms])
  expect link.delay() == 10ms and link.estimator.baseline.fastest == 200ms
}

// Nothing arrives for this long, and then everything does at once.
fn Link.stall(edit self, length: Duration) {
  @send(length, List.filled_by(length / 20ms, n => length - 20ms * n))
}

// With a target loss of zero, learning from a single late item would show.
fn strict_link() -> Link {
  var link = Link(Settings { target_loss: 0.0, initial_lateness: 0s })
  link.send(1s, [0ms, 10ms])
  link
}

test "isolated stalls of any size leave the delay alone" {
  length = each(80ms, 300ms, 5s, 1m)
  var link = strict_link()
  for _ in 0..3 {
    link.stall(length)
    expect link.estimator.is_in_spike(link.created) and link.delay() == 10ms
    link.send(10s, [0ms, 10ms])
    expect not link.estimator.is_in_spike(link.created) and link.delay() == 10ms
    expect link.estimator.baseline.fastest == 0s
  }
}

test "a spike that builds up over several items leaves the delay alone" {
  var link = strict_link()
  link.send(100ms, [20ms, 40ms, 60ms, 80ms, 100ms])
  link.stall(120ms)
  link.send(5s, [0ms, 10ms])
  expect link.delay() == 10ms
}

test "a rise that stops at the threshold is jitter, and counts once the onset has passed" {
  var link = strict_link()
  link.send(20ms, [70ms])
  link.send(260ms, [0ms])
  expect link.delay() == 10ms
  link.send(20ms, [0ms])
  expect link.delay() == 70ms
}

test "a second spike soon after makes both count" {
  var link = strict_link()
  link.stall(300ms)
  link.send(9s, [0ms, 10ms])
  link.stall(200ms)
  expect link.delay() == 300ms
}

test "one outlier within the spacing, before or after a stall, makes the stall count" {
  (between, expected) = each((500ms, 10ms), (2s, 300ms), (9s, 300ms), (11s, 10ms))
  is_outlier_first = each(true, false)
  var link = strict_link()
  if is_outlier_first { link.send(20ms, [71ms]) } else { link.stall(300ms) }
  link.send(between, [0ms, 10ms])
  if is_outlier_first { link.stall(300ms) } else { link.send(20ms, [71ms]) }
  link.send(1s, [0ms, 10ms])
  expect link.delay() == expected
}

test "lateness that outlasts a spike counts" {
  var link = strict_link()
  link.send(1020ms, [200ms])
  expect link.delay() == 10ms
  link.send(20ms, [200ms])
  expect link.delay() == 200ms
}

test "a stall before the first item leaves the delay alone" {
  var link = Link(Settings { target_loss: 0.0, initial_lateness: 0s })
  link.stall(400ms)
  link.send(5s, [0ms])
  expect link.delay() == 0ms
}

test "two isolated spikes with only a long pause between them leave the delay alone" {
  var link = Link()
  link.send(5s, [0ms])
  link.send(20ms, [600ms])
  link.created += 20s
  link.stall(600ms)
  expect link.delay() == 0ms
}

// The route has got 200 ms slower, and that will move into the baseline in about 5 seconds.
fn slowed_link(target_loss: F64) -> Link {
  var link = Link(Settings { target_loss })
  link.send(1s, [0ms])
  link.send(15s, [200ms])
  link
}

test "a slower route isn't paid for twice in a spike that counts later" {
  var link = slowed_link(0.02)
  link.send(20ms, [300ms])
  link.send(7s, [200ms])
  expect link.estimator.baseline.fastest == 200ms and link.delay() == 0ms
  link.send(20ms, [300ms])
  expect link.delay() == 0ms
}

test "a slower route isn't paid for twice in an item that's waiting to be learned from" {
  var link = slowed_link(0.0)
  link.send(5s, [200ms])
  link.send(20ms, [230ms])
  link.send(1s, [200ms])
  expect link.estimator.baseline.fastest == 200ms and link.delay() == 30ms
}
