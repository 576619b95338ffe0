// Whether a figure has changed from one board to another, or only seems to have by chance.
import ./reading { Effect, Range }

// How a feature fools the player now, beside how it did.
pub type Change = chance | less | more | other_way

pub fn change_in(was: Effect, now: Effect) -> Change {
  spec a = was.range()
  spec b = now.range()

  // The clerk never says that an eye has changed while the two ranges share a value.
  claim every percent: Int {
    if holds(a, percent) and holds(b, percent) { result == :chance }
  }

  // He says so whenever one range ends before the other begins.
  claim if a.high < b.low or b.high < a.low { result != :chance }
  claim if result != :chance {
    (result == :other_way) == ((a.low > 0 and b.high < 0) or (a.high < 0 and b.low > 0))
  }

  // Sizes are in doublings, so −50% is as much as +100%.
  claim if result is :less | :more { (result == :less) == (now.size.abs() < was.size.abs()) }

  (before, after) = (was.range(), now.range())
  if before.low <= after.high and after.low <= before.high { return :chance }
  if before.high < 0 < after.low or after.high < 0 < before.low { return :other_way }
  if now.size.abs() < was.size.abs() { :less } else { :more }
}

spec fn holds(range: Range, percent: Int) -> Bool { range.low <= percent <= range.high }
