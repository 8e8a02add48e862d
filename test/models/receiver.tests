// Works out all that an RTP receiver says from lists of packets and plain buffers, and holds the
// receiver to that.

import playout { Buffer, Counts, Item, Receipt, Settings }
import random { Rng }
import playout/rtp { Action, Packet, Receiver }
import ../support/traffic { pick }
import ../support/wire { as_packets }

data Unwrapped { source: u32, number: Int, timestamp: Int, created: Duration, trip: Duration }

type Stream { buffer: Buffer<Packet<Int>>, joined: List<Unwrapped> = [], floor: Int? = none }

// The value nearest to `target` that a counter with this cycle would show as `shown`.
fn nearest(shown: Int, target: Int, cycle: Int) -> Int {
  base = target - target.floor_mod(cycle) + shown
  [base + cycle, base, base - cycle].sorted_by(each => (each - target).abs())[0]
}

fn Stream.highest(self) -> Unwrapped? {
  top = try @joined.map(each => each.number).max()
  @joined.first_where(each => each.number == top)
}

fn Stream.unwrap(self, sent: Packet<Int>, rate: Int) -> Unwrapped {
  number = nearest(sent.number, @highest()?.number else sent.number, 65_536)
  timestamp = nearest(sent.timestamp, @highest()?.timestamp else sent.timestamp, 4_294_967_296)
  start = @joined.first()?.timestamp else timestamp
  created = 1us * ((timestamp - start) * 1_000_000).floor_div(rate)
  Unwrapped { source: sent.source, number, timestamp, created, trip: sent.arrived - created }
}

fn Stream.fits(self, sent: Packet<Int>, rate: Int) -> Bool {
  top = @highest() else return true
  Unwrapped { source, number, timestamp, trip, .. } = @unwrap(sent, rate)
  source == top.source
    and (trip - top.trip).abs() <= 10s + @buffer.settings().max_delay
    and (1 <= number - top.number <= 100 or (number <= top.number and timestamp <= top.timestamp))
}

fn Stream.join(edit self, sent: Packet<Int>, rate: Int) -> Receipt {
  unwrapped = @unwrap(sent, rate)
  Unwrapped { number, created, .. } = unwrapped
  @joined.push(unwrapped)
  if sent.marker { @buffer.mark_pause(after: number - 1) }
  receipt = @buffer.receive(Item { sequence: number, created, value: sent }, sent.arrived)
  if sent.is_last_before_pause { @buffer.mark_pause(after: number) }
  receipt
}

type Model {
  settings: Settings,
  rate: Int,
  limit: Duration,
  current: Stream,
  newcomer: Stream,
  dropped: List<Counts> = [],
  replaced: List<Counts> = [],
  ignored: Int = 0,
  delay: Duration? = none,
  idle_ticks: Int = 0,
  is_resting: Bool = false,
}

fn Model.new(rate: Int, settings: Settings, limit: Duration) -> Model {
  empty = Stream { buffer: Buffer.new(settings) }
  Model { settings, rate, limit, current: empty, newcomer: empty }
}

fn Model.take_newcomer(edit self) -> Stream {
  replace(edit @newcomer, Stream { buffer: Buffer.new(@settings) })
}

fn Model.drop_newcomer(edit self) {
  if @newcomer.joined.is_empty() { return }
  counts = @take_newcomer().buffer.counts()
  @dropped.push(counts)
}

fn Model.receive(edit self, sent: Packet<Int>) -> Receipt {
  if not @current.fits(sent, @rate) {
    if not @newcomer.fits(sent, @rate) { @drop_newcomer() }
    return @newcomer.join(sent, @rate)
  }

  if @current.floor is some(floor) and @current.unwrap(sent, @rate).number < floor {
    @ignored += 1
    return :late
  }

  top = @current.highest()?.number
  receipt = @current.join(sent, @rate)
  if @current.highest()?.number != top { @drop_newcomer() }
  receipt
}

fn Model.tick(edit self, now: Duration) -> Action<Int> {
  numbers = @newcomer.joined.map(each => each.number)
  if Set.of(numbers).size >= 3 and @current.buffer.counts().waiting == 0 {
    @replaced.push(@current.buffer.counts())
    @current = @take_newcomer()
    @current.floor = numbers.min()
  }

  action = as_packets(@current.buffer.tick(now))
  if @settings.interval * @idle_ticks >= @limit { @is_resting = true }
  has_played = action is :play(_) | :skip(_, some(_))
  @idle_ticks = if has_played or action is :stretch { 0 } else { @idle_ticks + 1 }
  if has_played {
    @is_resting = false
    @delay = @current.buffer.delay()
  }

  if action is :cover(_) and @is_resting { :cover(:pause) } else { action }
}

fn Model.restart(edit self) -> List<Packet<Int>> {
  @current.buffer.restart().map(item => item.value)
}

fn Model.strays(self) -> Int { @dropped.sum(each => each.waiting) }

fn Model.counts(self) -> Counts {
  all = @dropped + @replaced + [@current.buffer.counts(), @newcomer.buffer.counts()]
  Counts {
    received: all.sum(each => each.received) + @ignored,
    played: all.sum(each => each.played),
    waiting: all.sum(each => each.waiting) - @strays(),
    late: all.sum(each => each.late) + @ignored,
    skipped: all.sum(each => each.skipped) + @strays(),
    duplicate: all.sum(each => each.duplicate),
  }
}

// Now and then a sender's numbers or timestamps jump, often to just either side of a limit.
fn next_packet(edit rng: Rng, last: Packet<Int>, rate: Int, settings: Settings) -> Packet<Int> {
  edge = (10s + settings.max_delay).micros() * rate / 1_000_000 + rng.between(-1, 2)
  var numbers = 1, units = settings.interval.micros() * rate / 1_000_000
  if rng.chance(0.03) {
    numbers = pick(edit rng, [0, -5, 99, 100, 101, 32_768, 32_769])
  }

  if rng.chance(0.03) {
    units += pick(edit rng, [edge, -edge, 1 << 31, -3 * units, 9 * units])
  }

  Packet {
    ..last,
    number: u16.wrap(numbers + last.number),
    timestamp: u32.wrap(units + last.timestamp),
    marker: rng.chance(0.05),
    is_last_before_pause: rng.chance(0.05),
  }
}

// Three senders, two of them with one source, talk by turns or at once. Their packets meet jitter,
// loss and copying.
fn draw_packets(edit rng: Rng, rate: Int, settings: Settings) -> List<Packet<Int>> {
  var senders = [1, 1, 2].map(source => Packet {
    source: u32(source),
    number: u16.wrap(-rng.below(120)),
    timestamp: u32.wrap(-rng.below(rate)),
    value: 0,
    arrived: 0s,
  })

  var sent = List<Packet<Int>>(), talkers: List<Int> = [0]
  jitter = pick(edit rng, [1, 6, 20])
  for turn in 0..150 {
    if rng.chance(0.08) { talkers = List.filled_by(rng.below(3), _ => rng.below(3)) }
    for at in 0..3 {
      senders[at] = next_packet(edit rng, senders[at], rate, settings)
      if not talkers.has(at) { continue }
      for _ in 0..if rng.chance(0.1) { rng.below(3) } else { 1 } {
        trip = settings.interval / 4 * rng.below(if rng.chance(0.05) { 200 } else { jitter })
        sent.push(Packet {
          ..senders[at],
          value: sent.size,
          arrived: settings.interval * turn + trip,
        })
      }
    }
  }

  sent.sorted_by(each => each.arrived)
}

test "a receiver agrees with the model, among several senders that jump about" (seed: Int) {
  var rng = random.new(seed)
  drawn = traffic.draw_settings(edit rng)
  settings = pick(edit rng, [drawn, drawn, Settings {}])
  rate = pick(edit rng, [1000, 8000, 44_100, 1_000_000])
  limit = settings.interval / 4 * pick(edit rng, [0, 1, 4, 19, 20, 1000])
  var receiver = Receiver<Int>.new(rate, settings, limit), model = Model(rate, settings, limit)
  var arrivals = Deque.of(draw_packets(edit rng, rate, settings)), now = 0s
  restart_chance = traffic.restart_chance(edit rng, each(false, true))
  while now < settings.interval * 220 {
    if rng.chance(restart_chance) {
      expect receiver.restart() == model.restart()
    } else if arrivals.first() is some(next) and next.arrived <= now {
      expect receiver.receive(next) == model.receive(next)
      arrivals.pop_front()
    } else {
      expect receiver.tick(now) == model.tick(now)
      now += if rng.chance(0.02) { settings.interval * rng.below(20) } else { settings.interval }
    }

    expect receiver.counts() == model.counts() and receiver.delay() == model.delay
    expect receiver.strays() == model.strays() and receiver.takeovers() == model.replaced.size
    expect receiver.lasting_delay() == model.current.buffer.lasting_delay()
    expect receiver.is_in_spike(now) == model.current.buffer.is_in_spike(now)
  }
}
