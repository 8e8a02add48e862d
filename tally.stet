// Counts what becomes of items, for a buffer's queue and for an RTP receiver.

// How an item is counted as it arrives.
pub type Receipt = waiting | late | skipped | duplicate

// How a waiting item leaves.
pub type Fate = played | skipped

pub data Counts {
  received: Int = 0,
  played: Int = 0,
  waiting: Int = 0,
  late: Int = 0,
  skipped: Int = 0,
  duplicate: Int = 0,
}

pub type Tally { pub readonly counts: Counts = Counts {} }
  claim @counts.received
    == @counts.played + @counts.waiting + @counts.late + @counts.skipped + @counts.duplicate
  claim min(min(@counts.played, @counts.waiting), min(@counts.late, @counts.duplicate)) >= 0
  claim @counts.skipped >= 0

pub fn Tally.new() -> Tally { Tally {} }

pub fn Tally.add(edit self, receipt: Receipt) {
  claim is_counted(receipt, old @counts, @counts)

  @counts.received += 1
  match receipt {
    :waiting => @counts.waiting += 1
    :late => @counts.late += 1
    :skipped => @counts.skipped += 1
    :duplicate => @counts.duplicate += 1
  }
}

pub fn Tally.release(edit self, fate: Fate, count: Int) {
  proved require 0 <= count <= @counts.waiting
  claim match fate {
    :played => is_released(count, 0, old @counts, @counts)
    :skipped => is_released(0, count, old @counts, @counts)
  }

  @counts.waiting -= count
  match fate {
    :played => @counts.played += count
    :skipped => @counts.skipped += count
  }
}

// One more item was received, and counted as its receipt says.
pub spec fn is_counted(receipt: Receipt, before: Counts, after: Counts) -> Bool {
  after.received == before.received + 1
    and after.played == before.played
    and after.waiting == before.waiting + Int(receipt is :waiting)
    and after.late == before.late + Int(receipt is :late)
    and after.skipped == before.skipped + Int(receipt is :skipped)
    and after.duplicate == before.duplicate + Int(receipt is :duplicate)
}

// This many waiting items became played and skipped ones, and no other count changed.
pub spec fn is_released(played: Int, skipped: Int, before: Counts, after: Counts) -> Bool {
  after.received == before.received
    and after.played == before.played + played
    and after.waiting == before.waiting - played - skipped
    and after.late == before.late
    and after.skipped == before.skipped + skipped
    and after.duplicate == before.duplicate
}
