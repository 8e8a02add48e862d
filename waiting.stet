// Keeps items in order and counts what becomes of them. It knows nothing of when they should play,
// so no mistake in the pacing can reorder, repeat or miscount one.

import sorted { Entry, SortedMap }
import ./tally { Counts, Fate, Receipt, Tally, is_counted, is_released }

pub data Item<T: Owned> {
  // This goes up by one for each item that's made, and never wraps around.
  sequence: Int,

  // When the item was made, on the sender's clock, counted from any fixed start.
  created: Duration,
  value: T,
}

pub data Held<T: Owned> {
  item: Item<T>,

  // An item's delay is the time since `Queue.earliest`, which is never after this.
  earliest_at_most: Duration,
}

pub type Queue<T: Owned> {
  pub readonly capacity: Int,
  pub readonly items: SortedMap<Int, Held<T>>,

  // The highest sequence numbers that have arrived, which tell a duplicate from a late item.
  seen: SortedMap<Int, ()>,

  // The highest numbers that restarts have handed back. The position doesn't move past them, since
  // an item that they overtook may still come and play.
  handed_back: SortedMap<Int, ()>,

  // The fastest recent trip, as of the last arrival. It's kept once for all the items, since each
  // item of a backlog has a faster trip than the one before.
  pub readonly fastest_trip: Duration = 0s,

  // The sequence number of the last item that was released, or the highest that `handed_back` had
  // no room for, if that's higher.
  pub readonly position: Int? = none,
  tally: Tally,
}
  claim @items.is_valid() and @seen.is_valid() and @handed_back.is_valid()
  claim @tally.counts.waiting == @items.size
  claim every entry in @items.entries() {
    entry.key == entry.value.item.sequence and not @is_closed(entry.key)
  }

pub fn Queue.new(capacity: Int) -> Queue<T> {
  claim result.counts() == Counts {} and result.position is none
  claim every sequence: Int { not result.has_seen(sequence) }

  Queue {
    capacity,
    items: SortedMap.new(),
    seen: SortedMap.new(),
    handed_back: SortedMap.new(),
    tally: Tally(),
  }
}

pub fn Queue.counts(self) -> Counts { @tally.counts }

pub fn Queue.has_seen(self, sequence: Int) -> Bool {
  @items.has(sequence) or @seen.has(sequence) or @handed_back.has(sequence)
}

// Whether an item with this number could still leave in order.
pub fn Queue.is_in_order(self, sequence: Int) -> Bool {
  if @position is some(position) { sequence > position } else { true }
}

pub fn Queue.first(self) -> read Held<T>? { (try @items.first()).value }

pub fn Queue.second(self) -> read Held<T>? {
  var entries = @items.iter()
  _ = entries.next()
  (try entries.next()).value
}

// When a waiting item would have arrived by the fastest trip that has been recent since it came.
pub fn Queue.earliest(self, held: Held<T>) -> Duration {
  min(held.earliest_at_most, held.item.created + @fastest_trip)
}

// A faster trip adds to the delay of the items that are waiting, but a slower one takes none away.
pub fn Queue.set_fastest_trip(edit self, trip: Duration) {
  spec before = old self

  claim identical(self, Queue { ..before, items: @items, fastest_trip: trip })
  claim every sequence: Int {
    if before.items.get(sequence) is some(was) {
      @items.get(sequence) is some(held)
        and identical(held.item, was.item)
        and @earliest(held) == min(before.earliest(was), held.item.created + trip)
    } else {
      not @items.has(sequence)
    }
  }

  // The old trip is about to be forgotten, so each item has to keep its own note of it.
  if trip > @fastest_trip {
    sequences = @items.keys()
    for at, sequence in sequences {
      invariant @items.is_valid() and @items.size == before.items.size
      invariant every other: Int {
        if before.items.get(other) is some(was) {
          @items.get(other) is some(held)
            and identical(held.item, was.item)
            and held.earliest_at_most
              == if sequences[..at].has(other) {
                before.earliest(was)
              } else {
                was.earliest_at_most
              }
        } else {
          not @items.has(other)
        }
      }

      edit held = @items.get(sequence) else panic("a map has each of its keys")
      held.earliest_at_most = min(held.earliest_at_most, held.item.created + @fastest_trip)
    }
  }

  @fastest_trip = trip
}

// Keeps an item that's new and in order, or skips it if there's no room.
pub fn Queue.add(edit self, take item: Item<T>, earliest: Duration) -> Receipt {
  proved require not @has_seen(item.sequence) and is_after(item.sequence, @position)
  spec before = old self

  claim result
    == if before.counts().waiting >= @capacity { Receipt.skipped } else { Receipt.waiting }
  claim is_counted(result, before.counts(), @counts())
    and @only_adds_number(before, old item.sequence)
  claim identical(self, Queue { ..before, items: @items, seen: @seen, tally: @tally })
  claim every other: Int {
    if result is :waiting and other == old item.sequence {
      @items.get(other) is some(held)
        and identical(held.item, old item)
        and held.earliest_at_most == earliest
    } else {
      identical(@items.get(other), before.items.get(other))
    }
  }

  sequence = item.sequence
  @note_seen(sequence)
  if @items.size >= @capacity {
    @tally.add(:skipped)
    return :skipped
  }

  _ = @items.put(sequence, Held { item, earliest_at_most: earliest })
  @tally.add(:waiting)
  :waiting
}

// Counts a late item, and notes its number so that a copy will be a duplicate.
pub fn Queue.count_late(edit self, sequence: Int) {
  claim is_counted(:late, (old self).counts(), @counts()) and @only_adds_number(old self, sequence)
  claim identical(self, Queue { ..old self, seen: @seen, tally: @tally })

  @note_seen(sequence)
  @tally.add(:late)
}

pub fn Queue.count_duplicate(edit self) {
  claim is_counted(:duplicate, (old self).counts(), @counts())
  claim identical(self, Queue { ..old self, tally: @tally })

  @tally.add(:duplicate)
}

fn Queue.note_seen(edit self, sequence: Int) {
  _ = @seen.put(sequence, ())
  if @seen.size > @capacity { _ = @seen.pop_first() }
}

// Takes out the first item. A plain `require` would be a guard in generic code, which a user's
// release may fail to prove.
pub fn Queue.release(edit self, fate: Fate) -> Item<T> {
  proved require @items.size > 0
  claim (old self).first() is some(held) and identical(result, held.item)
  claim is_after(result.sequence, old @position) and @position == result.sequence
  claim @is_rest_of(old self) and identical(@first(), (old self).second())
  claim match fate {
    :played => is_released(1, 0, (old self).counts(), @counts())
    :skipped => is_released(0, 1, (old self).counts(), @counts())
  }

  entry = @items.pop_first() else panic("a map that isn't empty has a first entry")
  @position = entry.key
  @tally.release(fate, 1)
  entry.value.item
}

// Skips every item, and forgets the fastest trip. None of their numbers can wait again.
pub fn Queue.restart(edit self) -> List<Item<T>> {
  spec before = old self

  claim is_released(0, result.size, before.counts(), @counts()) and @counts().waiting == 0
  claim are_items_of(result, before.items.entries())
  claim every at in 1..result.size { result[at - 1].sequence < result[at].sequence }
  claim @keeps_numbers_of(before) and @fastest_trip == 0s
  claim every item in result {
    not before.is_closed(item.sequence) and @is_closed(item.sequence)
  }

  // The position only moves if there's no room to remember the numbers.
  claim if before.handed_back.size + result.size <= @capacity { @position == before.position }

  var skipped = List<Item<T>>()
  while @items.size > 0 {
    decreases @items.size
    invariant is_released(0, skipped.size, before.counts(), @counts()) and @keeps_numbers_of(before)
    invariant skipped.size <= before.items.entries().size
      and are_items_of(skipped, before.items.entries()[..skipped.size])
      and identical(@items.entries(), before.items.entries()[skipped.size..])
    invariant every item in skipped { @is_closed(item.sequence) }
    invariant @handed_back.size <= before.handed_back.size + skipped.size
    invariant if before.handed_back.size + skipped.size <= @capacity {
      @position == before.position
    }

    skipped.push(@hand_back_first())
  }

  proof @items.size_counts_entries()
  @fastest_trip = 0s
  skipped
}

fn Queue.hand_back_first(edit self) -> Item<T> {
  proved require @items.size > 0
  spec before = old self

  claim before.items.entries().first() is some(first) and identical(result, first.value.item)
  claim identical(@items.entries(), before.items.entries()[1..])
  claim is_released(0, 1, before.counts(), @counts())
  claim @keeps_numbers_of(before) and @is_closed(result.sequence)
  claim @handed_back.size <= before.handed_back.size + 1
  claim if before.handed_back.size < @capacity { @position == before.position }

  entry = @items.pop_first() else panic("a map that isn't empty has a first entry")
  _ = @handed_back.put(entry.key, ())
  if @handed_back.size > @capacity and @handed_back.pop_first() is some(lowest) {
    @position = max(@position else lowest.key, lowest.key)
  }

  @tally.release(:skipped, 1)
  entry.value.item
}

pub spec fn is_after(sequence: Int, position: Int?) -> Bool {
  if position is some(last) { sequence > last } else { true }
}

pub spec fn has_not_gone_back(before: Int?, after: Int?) -> Bool {
  if before is some(was) { after is some(now) and now >= was } else { true }
}

// These items are in order, and none of them is past the position.
pub spec fn have_left<T: Owned>(items: [Item<T>], position: Int?) -> Bool {
  every at, item in items {
    not is_after(item.sequence, position) and (at == 0 or items[at - 1].sequence < item.sequence)
  }
}

// No item with this number can wait.
pub spec fn Queue.is_closed(self, sequence: Int) -> Bool {
  not is_after(sequence, @position) or @handed_back.has(sequence)
}

// Items may have been handed back since then, but no number has come, and none is open again.
pub spec fn Queue.keeps_numbers_of(self, before: Queue<T>) -> Bool {
  has_not_gone_back(before.position, @position)
    and @capacity == before.capacity
    and identical(@seen, before.seen)
    and (every sequence: Int {
      if @has_seen(sequence) { before.has_seen(sequence) }
    })
    and every sequence: Int {
      if before.is_closed(sequence) { @is_closed(sequence) }
    }
}

pub spec fn are_items_of<T: Owned>(items: [Item<T>], entries: [Entry<Int, Held<T>>]) -> Bool {
  items.size == entries.size and every at, item in items { identical(item, entries[at].value.item) }
}

// Whether an item with a lower number is waiting.
pub spec fn Queue.has_before(self, sequence: Int) -> Bool {
  any other: Int { other < sequence and @items.has(other) }
}

// Of the numbers that it knows, only this one may be new.
spec fn Queue.only_adds_number(self, before: Queue<T>, sequence: Int) -> Bool {
  every other: Int {
    if @has_seen(other) { other == sequence or before.has_seen(other) }
  }
}

// Items may have left since then, but none has come or changed.
pub spec fn Queue.is_rest_of(self, before: Queue<T>) -> Bool {
  has_not_gone_back(before.position, @position)
    and @fastest_trip == before.fastest_trip
    and @capacity == before.capacity
    and identical(@seen, before.seen)
    and identical(@handed_back, before.handed_back)
    and every sequence: Int {
      if @items.has(sequence) { identical(@items.get(sequence), before.items.get(sequence)) }
    }
}
