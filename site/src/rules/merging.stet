// Joins what a person has picked in a form with a change to its record, from `was` to `now`.

pub fn merge_picks<T: Equal + Copy + Owned>(picks: [T], was: [T], now: [T]) -> List<T> {
  // Whatever they added or took out stays so, and everything else is as the record now has it.
  claim every item: T {
    result.has(item)
      == if picks.has(item) != was.has(item) { picks.has(item) } else { now.has(item) }
  }

  picks.filter(item => now.has(item) or not was.has(item))
    + now.filter(item => not was.has(item) and not picks.has(item))
}
