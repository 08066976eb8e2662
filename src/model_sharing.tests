// Shares out rooms from the README's words, by trying every cut.

// The fewest minutes that the busiest attendant can have.
fn fewest(minutes: [Int], attendants: Int) -> Int {
  if attendants == 1 { return minutes.sum() }
  var best = minutes.sum()
  for cut in 0..=minutes.size {
    best = min(best, max(minutes[..cut].sum(), fewest(minutes[cut..], attendants - 1)))
  }

  best
}

// Returns how many rooms each attendant gets.
pub fn run_lengths(minutes: [Int], attendants: Int) -> List<Int> {
  if attendants == 0 { return [] }
  limit = fewest(minutes, attendants)
  var length = minutes.size
  while minutes[..length].sum() > limit { length -= 1 }
  [Int(length)] + run_lengths(minutes[length..], attendants - 1)
}
