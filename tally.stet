// Counts an RTP receiver's packets, across all of its streams.

import ./waiting { Counts, Receipt }

pub type Tally { pub readonly counts: Counts = Counts {}, pub readonly strays: Int = 0 }
  claim @counts.received
    == @counts.played + @counts.waiting + @counts.late + @counts.skipped + @counts.duplicate
  claim min(min(@counts.played, @counts.waiting), min(@counts.late, @counts.duplicate)) >= 0
  claim 0 <= @strays <= @counts.skipped

pub fn Tally.new() -> Tally { Tally {} }

pub fn Tally.add(edit self, receipt: Receipt) {
  claim waiting.is_counted(receipt, old @counts, @counts) and @strays == old @strays

  @counts.received += 1
  match receipt {
    :waiting => @counts.waiting += 1
    :late => @counts.late += 1
    :skipped => @counts.skipped += 1
    :duplicate => @counts.duplicate += 1
  }
}

pub fn Tally.release(edit self, played: Int, skipped: Int) {
  proved require played >= 0 and skipped >= 0 and played + skipped <= @counts.waiting
  claim waiting.is_released(played, skipped, old @counts, @counts) and @strays == old @strays

  @counts.waiting -= played + skipped
  @counts.played += played
  @counts.skipped += skipped
}

pub fn Tally.release_strays(edit self, strays: Int) {
  proved require 0 <= strays <= @counts.waiting
  claim waiting.is_released(0, strays, old @counts, @counts) and @strays == old @strays + strays

  @release(0, strays)
  @strays += strays
}

// One more packet was counted as its receipt says, and any new strays went from waiting to skipped.
pub spec fn Tally.has_added(self, before: Tally, receipt: Receipt) -> Bool {
  strays = @strays - before.strays
  was = before.counts
  @counts.received == was.received + 1
    and @counts.played == was.played
    and @counts.waiting == was.waiting + Int(receipt is :waiting) - strays
    and @counts.late == was.late + Int(receipt is :late)
    and @counts.skipped == was.skipped + Int(receipt is :skipped) + strays
    and @counts.duplicate == was.duplicate + Int(receipt is :duplicate)
}
