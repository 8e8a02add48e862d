// Takes RTP packets as they come off the wire, and plays each stream of them through a plain
// buffer.
//
// A packet that doesn't fit the current stream is a stranger. Strangers wait in a second stream,
// the newcomer, where they can't disturb what's playing. It takes over once it has enough packets
// to be believed, and the current stream has run dry.

pub module

must only panic explicitly

import ./config
import ./lateness/estimator { Estimator }
import ./newcomer { Newcomer }
import ./playout { Counts, Gap, InvalidSettings, Item, Receipt, Settings, ValidSettings }
import ./stream { Stream }
import ./tally { Tally }
import ./unwrapping { ClockRate, Place }

pub type Packet<T: Owned> = stream.Packet<T>

// What to do for the length of one tick. The cases mean what a plain buffer's do.
pub type Action<T: Owned> =
  | play(Packet<T>)
  | stretch
  | skip(List<Packet<T>>, Packet<T>?)
  | cover(Gap)

pub table InvalidRtpSettings | message: Str {
  clock_rate                 | "clock_rate must be from 1,000 to 1,000,000 Hz"
  concealment_limit          | "concealment_limit can't be negative"
}

InvalidRtpSettings is Shown {
  fn text(self) -> Text { @message }
}

// The packets of every stream, and how many of the skipped ones were strays. This isn't part of
// the generic code, where a user's release would have to prove its sum again.
type Totals { tally: Tally, strays: Int = 0 }
  claim 0 <= @strays <= @tally.counts.skipped

fn Totals.add_strays(edit self, count: Int) {
  proved require 0 <= count <= @tally.counts.waiting
  claim tally.is_released(0, count, old @tally.counts, @tally.counts)
  claim @strays == old @strays + count

  @tally.release(:skipped, count)
  @strays += count
}

// One call's packets, whose values are of type T.
pub type Receiver<T: Owned> {
  concealment_limit: Duration,
  internal readonly current: Stream<T>,

  // The lowest number that the current stream had when it took over, if it did.
  floor: Int? = none,
  newcomer: Newcomer<T>? = none,

  // These run on across streams.
  totals: Totals,
  takeover_count: Int = 0,
  last_delay: Duration? = none,

  // How long the gap has lasted: an interval for each tick in a row that didn't play or stretch.
  gap_length: Duration = 0s,
}
  claim if @newcomer is some(newcomer) { newcomer.stream.is_set_like(@current) }
  claim if @floor is some(floor) {
    @current.highest is some(highest) and floor <= highest.sequence
  }
  claim @totals.tally.counts.waiting
    == @current.buffer.counts().waiting + (@newcomer?.stream.buffer.counts().waiting else 0)

// `clock_rate` is how many timestamp units make a second. RTP only marks a pause at its end, so
// a gap that has lasted for `concealment_limit` is taken for one.
pub fn Receiver.new(
  clock_rate: Int,
  settings: Settings = Settings {},
  concealment_limit: Duration = 100ms,
) -> Receiver<T> fails InvalidSettings | InvalidRtpSettings {
  claim succeeds
    == (ValidSettings.of(settings) is not none
      and 1000 <= clock_rate <= 1_000_000
      and concealment_limit >= 0s)
  claim if succeeds {
    identical(result.settings(), settings)
      and result.current.rate == clock_rate
      and result.concealment_limit == concealment_limit
      and result.gap_length == 0s
  }

  valid = config.validate(settings)
  rate = ClockRate.of(clock_rate) else fail InvalidRtpSettings.clock_rate
  if concealment_limit < 0s { fail InvalidRtpSettings.concealment_limit }
  Receiver {
    concealment_limit,
    current: Stream.new(valid, rate),
    totals: Totals { tally: Tally() },
  }
}

// Takes in a packet, and says how it was counted. A stranger may be `:waiting` and never play.
pub fn Receiver.receive(edit self, take packet: Packet<T>) -> ignorable Receipt {
  spec before = old self
  spec found = before.current.place_of((old packet).header())

  claim @has_counted(before, result) and @current.is_set_like(before.current)
  claim identical(self, Receiver {
    ..before,
    current: @current,
    newcomer: @newcomer,
    totals: @totals,
  })

  // A stranger leaves the current stream alone, and joins the newcomer or begins another.
  claim if found is none {
    identical(@current, before.current)
      and @newcomer is some(newcomer)
      and if before.newcomer is some(was)
          and was.stream.place_of((old packet).header()) is some(place) {
            newcomer.numbers == was.numbers_with(place.sequence) and @strays() == before.strays()
          } else {
            newcomer.numbers == [Int(old packet.number)] and @has_dropped(before)
          }
  }

  // Otherwise, the newcomer is dropped just if the highest number rises.
  claim if found is some(place) {
    if before.current.highest is some(highest) and place.sequence <= highest.sequence {
      identical(@newcomer, before.newcomer) and @strays() == before.strays()
    } else {
      @newcomer is none and @has_dropped(before)
    }
  }

  claim if found is some(place) and @floor is some(floor) and place.sequence < floor {
    result is :late and identical(@current, before.current)
  }

  place = @current.place_of(packet.header()) else return @receive_stranger(packet)
  if @current.is_raised_by(place) { @drop_newcomer() }
  is_below_floor = @floor is some(floor) and place.sequence < floor
  receipt = if is_below_floor { Receipt.late } else { @current.receive(packet, place) }
  @totals.tally.add(receipt)
  receipt
}

// Says what to do now. Call it once in each interval, in pauses too.
pub fn Receiver.tick(edit self, now: Duration) -> Action<T> {
  spec before = old self

  claim tally.is_released(
    Int(played(result) is not none),
    skipped(result).size,
    before.counts(),
    @counts(),
  )
  claim @strays() == before.strays() and @concealment_limit == before.concealment_limit
  claim @current.is_set_like(before.current)

  // The newcomer takes over just when it has three numbers, and nothing else is waiting.
  claim if before.newcomer is some(newcomer)
      and newcomer.numbers.size >= 3
      and before.current.buffer.counts().waiting == 0 {
    @takeovers() == before.takeovers() + 1
      and @newcomer is none
      and @floor == newcomer.lowest
      and @current.highest == newcomer.stream.highest
  } else {
    @takeovers() == before.takeovers()
      and identical(@newcomer, before.newcomer)
      and @floor == before.floor
      and @current.highest == before.current.highest
  }

  claim @delay() == if played(result) is none { before.delay() } else { @current.buffer.delay() }

  // No gap is concealed past the limit.
  claim @gap_length
    == if played(result) is none and result is not :stretch {
      before.gap_length + @settings().interval
    } else {
      0s
    }

  claim if result is :cover(:missing) { before.gap_length < @concealment_limit }

  if @is_takeover_due() { @take_over() }
  interval = @settings().interval
  action = hand_back(@current.tick(now))
  has_played = action is :play(_) | :skip(_, some(_))
  @totals.tally.release(:played, Int(has_played))
  @totals.tally.release(:skipped, if action is :skip(packets, _) { packets.size } else { 0 })
  if has_played { @last_delay = @current.buffer.delay() }

  is_past_limit = @gap_length >= @concealment_limit
  @gap_length = if has_played or action is :stretch { 0s } else { @gap_length + interval }
  if action is :cover(_) and is_past_limit { :cover(:pause) } else { action }
}

// Restarts the current stream's buffer, and returns the packets that were waiting in it, in order.
// The newcomer is left alone, and packets fit and unwrap as they did.
pub fn Receiver.restart(edit self) -> ignorable List<Packet<T>> {
  spec before = old self

  claim identical(self, Receiver { ..before, current: @current, totals: @totals })
  claim @current.highest == before.current.highest and @current.is_set_like(before.current)
  claim tally.is_released(0, result.size, before.counts(), @counts())
    and @strays() == before.strays()
  claim result.size == before.current.buffer.counts().waiting
  claim identical(@current.buffer.estimator, Estimator(before.settings()))

  packets = packets_of(@current.restart())
  @totals.tally.release(:skipped, packets.size)
  packets
}

// The current stream's lasting delay.
pub fn Receiver.lasting_delay(self) -> Duration { @current.buffer.lasting_delay() }

// The delay with which the last packet played, or none before the first.
pub fn Receiver.delay(self) -> Duration? { @last_delay }

// Whether the current stream is in a spike.
pub fn Receiver.is_in_spike(self, now: Duration) -> Bool { @current.buffer.is_in_spike(now) }

// What has become of every packet, in any stream.
pub fn Receiver.counts(self) -> Counts { @totals.tally.counts }

// How many packets were waiting in a newcomer when it was dropped. They count as skipped too.
pub fn Receiver.strays(self) -> Int { @totals.strays }

// How many times a newcomer has become the current stream. If a tick raises this, reset your
// decoder before you act on what that tick returned.
pub fn Receiver.takeovers(self) -> Int { @takeover_count }

pub fn Receiver.settings(self) -> ValidSettings { @current.buffer.settings() }

fn Receiver.receive_stranger(edit self, take packet: Packet<T>) -> Receipt {
  header = packet.header()
  if edit @newcomer is some(newcomer) and newcomer.stream.place_of(header) is some(place) {
    receipt = newcomer.receive(packet, place)
    @totals.tally.add(receipt)
    return receipt
  }

  @drop_newcomer()
  var newcomer = Newcomer<T>.new(@settings(), @current.rate)
  receipt = newcomer.receive(packet, Place.first(header))
  @newcomer = newcomer
  @totals.tally.add(receipt)
  receipt
}

fn Receiver.drop_newcomer(edit self) {
  newcomer = @newcomer.take() else return
  @totals.add_strays(newcomer.stream.buffer.counts().waiting)
}

fn Receiver.is_takeover_due(self) -> Bool {
  @newcomer is some(newcomer)
    and newcomer.has_three_numbers
    and @current.buffer.counts().waiting == 0
}

fn Receiver.take_over(edit self) {
  proved require @current.buffer.counts().waiting == 0

  newcomer = @newcomer.take() else return
  @floor = newcomer.lowest
  @current = newcomer.into_stream()
  @takeover_count += 1
}

// A plain buffer's action, with each item's packet in its place.
fn hand_back<T: Owned>(take action: playout.Action<Packet<T>>) -> Action<T> {
  claim is_handed_back(result, old action)
    and (result is :cover(:pause)) == (old action is :cover(:pause))

  match take action {
    :play(item) => :play(take item.value)
    :stretch => :stretch
    :skip(items, next) => {
      :skip(packets_of(items), if take next is some(item) { take item.value } else { none })
    }
    :cover(gap) => :cover(gap)
  }
}

fn packets_of<T: Owned>(take items: List<Item<Packet<T>>>) -> List<Packet<T>> {
  claim are_packets_of(result, old items)

  var packets = List<Packet<T>>()
  for item in take items { packets.push(take item.value) }
  packets
}

// The claims above are written in these terms.

// One more packet was counted as its receipt says, and any new strays went from waiting to skipped.
spec fn Receiver.has_counted(self, before: Receiver<T>, receipt: Receipt) -> Bool {
  strays = @strays() - before.strays()
  counts = @counts()
  was = before.counts()
  counts.received == was.received + 1
    and counts.played == was.played
    and counts.waiting == was.waiting + Int(receipt is :waiting) - strays
    and counts.late == was.late + Int(receipt is :late)
    and counts.skipped == was.skipped + Int(receipt is :skipped) + strays
    and counts.duplicate == was.duplicate + Int(receipt is :duplicate)
}

// The packets that were waiting in the newcomer have become strays.
spec fn Receiver.has_dropped(self, before: Receiver<T>) -> Bool {
  @strays() == before.strays() + (before.newcomer?.stream.buffer.counts().waiting else 0)
}

spec fn played<T: Owned>(action: Action<T>) -> Packet<T>? {
  match action {
    :play(packet) => packet
    :skip(_, next) => next
    :stretch | :cover(_) => none
  }
}

spec fn skipped<T: Owned>(action: Action<T>) -> [Packet<T>] {
  if action is :skip(packets, _) { packets } else { [] }
}

// There's only ever been one stream, and this is its buffer.
internal spec fn Receiver.is_just(self, buffer: playout.Buffer<Packet<T>>) -> Bool {
  identical(@current.buffer, buffer)
    and @newcomer is none
    and @floor is none
    and @counts() == buffer.counts()
    and @delay() == buffer.delay()
}

// These differ only in their counts, and in that this one may have a newcomer.
internal spec fn Receiver.only_adds_strangers_to(self, alone: Receiver<T>) -> Bool {
  alone.newcomer is none
    and identical(@current, alone.current)
    and @floor == alone.floor
    and @concealment_limit == alone.concealment_limit
    and @last_delay == alone.last_delay
    and @gap_length == alone.gap_length
}

// This is the plain action with each item's packet in its place, except that a gap may be a pause.
internal spec fn is_handed_back<T: Owned>(
  action: Action<T>,
  plain: playout.Action<Packet<T>>,
) -> Bool {
  match plain {
    :play(item) => action is :play(packet) and identical(packet, item.value)
    :stretch => action is :stretch
    :skip(items, next) => action is :skip(packets, packet)
      and identical(packet, next?.value)
      and are_packets_of(packets, items)
    :cover(gap) => action is :cover(name) and (name == gap or name is :pause)
  }
}

internal spec fn are_packets_of<T: Owned>(packets: [Packet<T>], items: [Item<Packet<T>>]) -> Bool {
  packets.size == items.size and every at, item in items { identical(packets[at], item.value) }
}
