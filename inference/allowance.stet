// Limits how many values can become outliers, so that wild values which keep coming are taken in.
// Each outlier uses up 1, and each value that isn't wild gives back a tenth.

// The amounts are in tenths. They're wider than an Int, since a longest burst can be any Int.
pub type Allowance { pub readonly full: i128, pub readonly left: i128 }
  claim 0 <= @left <= @full

// A full allowance covers five of the longest bursts.
pub fn Allowance.new(longest_burst: Int) -> Allowance {
  proved require longest_burst >= 0

  full = 5 * 10 * i128(longest_burst)
  Allowance { full, left: full }
}

pub fn Allowance.covers(self, outliers: Size) -> Bool { 10 * outliers <= @left }

pub fn Allowance.spend(edit self, outliers: Size) {
  proved require @covers(outliers)

  @left -= 10 * outliers
}

pub fn Allowance.give_back_a_tenth(edit self) {
  if @left < @full { @left += 1 }
}

// Gives up what's left. Otherwise the tenths between frequent wild values would add up, and some of
// those would go on being outliers.
pub fn Allowance.exhaust(edit self) { @left = 0 }
