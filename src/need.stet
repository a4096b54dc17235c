// How badly a town needs its next Mbps, and how towns share a capacity that they can all reach.
import ./towns { Mbps, Town }

// A fraction is kept as a whole number of 2^60ths, rounded down. Two different fractions of at most
// a billion are more than one of those apart, so they're still compared exactly.
const fraction_bits = 60
const whole = 1 << fraction_bits

// How well off a town is. This rises to `whole` as its minimum is met, and by as much again as the
// rest of its demand is.
type Level = Int where 0 <= it <= 2 * whole

// What a town wants, without its name and place.
data Want { minimum: Mbps, extra: Mbps }

// The fewest Mbps that bring a town up to this level.
fn Want.mbps_to_reach(self, level: Level) -> Int {
  if level <= whole { part_of(@minimum, level) } else { @minimum + part_of(@extra, level - whole) }
}

// Rounds up.
fn part_of(mbps: Mbps, fraction: Int) -> Int {
  Int((i128(mbps) * fraction + (whole - 1)) >> fraction_bits)
}

// What each of `members` gets if the capacity is handed out one Mbps at a time, to the worst off of
// them. They're positions in `towns`, in rising order, and want at least the capacity between them.
pub fn share_out(capacity: Size, members: [Size], towns: [Town]) -> List<Size> {
  wants = members.map(at => Want {
    minimum: towns[at].minimum,
    extra: towns[at].demand - towns[at].minimum,
  })

  level = highest_level(capacity, wants)
  var portions = wants.map(want => Size(want.mbps_to_reach(level)))

  // What's left is too little for all the towns that are tied at that level.
  var left = capacity - portions.sum()
  for at, want in wants {
    if left > 0 and want.mbps_to_reach(level + 1) > portions[at] {
      portions[at] += 1
      left -= 1
    }
  }

  portions
}

// The highest level that the capacity can bring every town up to, or any that uses all of it.
fn highest_level(capacity: Size, wants: [Want]) -> Level {
  var reachable = 0, too_high = 2 * whole + 1
  while too_high - reachable > 1 {
    level = reachable + (too_high - reachable) / 2
    needed = wants.sum(want => want.mbps_to_reach(level))
    if needed == capacity { return level }
    if needed < capacity { reachable = level } else { too_high = level }
  }

  reachable
}
