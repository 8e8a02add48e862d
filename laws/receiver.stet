// An RTP receiver's laws.

part of proved

pub type RtpCall = receive(Packet<Text>) | tick(Duration) | restart

// For as long as its packets all fit, a receiver does just what a plain buffer does with them once
// they're unwrapped, but for calling some gaps pauses.
pub fn play_as_plain(
  rate: Int,
  settings: Settings,
  limit: Duration,
  calls: [RtpCall],
) -> ProofOnly<Bool> fails InvalidSettings | rtp.InvalidRtpSettings {
  claim if succeeds { result }

  var receiver = Receiver<Text>.new(rate, settings, limit)
  var plain = Buffer<Packet<Text>>.new(settings)
  spec var is_same = true
  for call in calls {
    invariant is_same and receiver.is_just(plain)

    matches = match call {
      :receive(packet) => {
        place = receiver.current.place_of(packet.header()) else break
        receive_in_both(edit receiver, edit plain, packet, place)
      }
      :tick(now) => tick_both(edit receiver, edit plain, now)
      :restart => restart_both(edit receiver, edit plain)
    }

    spec is_same = is_same and matches
  }

  proof_only(
    is_same
      and receiver.counts() == plain.counts()
      and receiver.delay() == plain.delay()
      and receiver.lasting_delay() == plain.lasting_delay()
  )
}

fn receive_in_both(
  edit receiver: Receiver<Text>,
  edit plain: Buffer<Packet<Text>>,
  packet: Packet<Text>,
  place: Place,
) -> ProofOnly<Bool> {
  proved require receiver.is_just(plain) and receiver.current.place_of(packet.header()) == place
  claim result and receiver.is_just(plain)

  if packet.marker { plain.mark_pause(after: place.sequence - 1) }
  if packet.is_last_before_pause { plain.mark_pause(after: place.sequence) }
  item = Item { sequence: place.sequence, created: place.created, value: packet }
  expected = plain.receive(item, packet.arrived)
  receipt = receiver.receive(packet)
  prove identical(receiver.current.buffer, plain)
  proof_only(receipt == expected)
}

fn tick_both(
  edit receiver: Receiver<Text>,
  edit plain: Buffer<Packet<Text>>,
  now: Duration,
) -> ProofOnly<Bool> {
  proved require receiver.is_just(plain)
  claim result and receiver.is_just(plain)

  action = receiver.tick(now)
  expected = plain.tick(now)
  prove identical(receiver.current.buffer, plain)
  prove rtp.is_handed_back(action, expected)
  proof_only(rtp.is_handed_back(action, expected))
}

fn restart_both(
  edit receiver: Receiver<Text>,
  edit plain: Buffer<Packet<Text>>,
) -> ProofOnly<Bool> {
  proved require receiver.is_just(plain)
  claim result and receiver.is_just(plain)

  packets = receiver.restart()
  items = plain.restart()
  prove identical(receiver.current.buffer, plain)
  proof_only(rtp.are_packets_of(packets, items))
}

// Until one takes over, a receiver that's given strangers plays just as one that's spared them.
pub fn ignore_strangers(
  edit alone: Receiver<Text>,
  edit crowded: Receiver<Text>,
  calls: [RtpCall],
) -> ProofOnly<Bool> {
  proved require crowded.only_adds_strangers_to(alone)
  claim result

  takeovers = crowded.takeovers()
  spec var is_same = true
  for call in calls {
    invariant is_same and crowded.only_adds_strangers_to(alone) and crowded.takeovers() == takeovers

    match call {
      :receive(packet) => {
        if alone.current.place_of(packet.header()) is not none { alone.receive(packet) }
        crowded.receive(packet)
        prove crowded.only_adds_strangers_to(alone)
      }
      :tick(now) => {
        action = crowded.tick(now)
        if crowded.takeovers() > takeovers { break }
        expected = alone.tick(now)
        prove crowded.only_adds_strangers_to(alone)
        spec is_same = is_same and identical(action, expected)
      }
      :restart => {
        packets = crowded.restart()
        expected = alone.restart()
        prove crowded.only_adds_strangers_to(alone)
        spec is_same = is_same and identical(packets, expected)
      }
    }

    spec is_same = is_same
      and crowded.delay() == alone.delay()
      and crowded.lasting_delay() == alone.lasting_delay()
  }

  proof_only(is_same)
}
