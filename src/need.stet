// How badly a town needs its next Mbps, and how towns share a capacity that they can all reach.
import ./towns { Mbps, Town }

// A fraction is kept as a whole number of 2^60ths, rounded down. Two different fractions of at most
// a billion are more than one of those apart, so they're still compared exactly.
const fraction_bits = 60
const whole = 1 << fraction_bits

// How well off a town is. This rises to `whole` as its minimum is met, and by as much again as the
// rest of its demand is.
type Level = Int where 0 <= it <= 2 * whole

// A town's level and then its position, so that the worst off is the least.
pub type Standing = (Int, Int)

// This is above the standing of any town that wants more.
pub const contented: Standing = (2 * whole, 0)

pub fn standing(town: Town, at: Size, served: Size) -> Standing {
  require served < town.demand
  claim result < contented

  if served < town.minimum { return (fraction(served, town.minimum), at) }
  (whole + fraction(served - town.minimum, town.demand - town.minimum), at)
}

fn fraction(part: Mbps, total: Mbps) -> Int {
  require part < total
  claim 0 <= result < whole, result * total <= part * whole < (result + 1) * total

  Int(i128(part) * whole / total)
}

// The rule, for two towns that want more. One that's below its minimum is worse off than any that
// isn't. Otherwise the smaller fraction is worse off, and then the one that's earlier in the file.
pub spec fn is_worse_off(towns: [Town], a: Int, a_served: Int, b: Int, b_served: Int) -> Bool {
  (a_town, b_town) = (towns[a], towns[b])
  (is_a_below, is_b_below) = (a_served < a_town.minimum, b_served < b_town.minimum)
  if is_a_below != is_b_below { return is_a_below }

  // Each fraction is multiplied by the bottom of the other.
  (a_product, b_product) = if is_a_below {
    (a_served * b_town.minimum, b_served * a_town.minimum)
  } else {
    (
      (a_served - a_town.minimum) * (b_town.demand - b_town.minimum),
      (b_served - b_town.minimum) * (a_town.demand - a_town.minimum),
    )
  }

  a_product < b_product or (a_product == b_product and a < b)
}

pub proof fn standings_are_exact(towns: [Town], a: Size, a_served: Size, b: Size, b_served: Size) {
  require a < towns.size, b < towns.size, a_served < towns[a].demand, b_served < towns[b].demand
  claim (standing(towns[a], a, a_served) < standing(towns[b], b, b_served))
    == is_worse_off(towns, a, a_served, b, b_served)

  (a_town, b_town) = (towns[a], towns[b])
  if a_served < a_town.minimum and b_served < b_town.minimum {
    fractions_are_exact(a_served, a_town.minimum, b_served, b_town.minimum)
  } else if a_served >= a_town.minimum and b_served >= b_town.minimum {
    fractions_are_exact(
      a_served - a_town.minimum,
      a_town.demand - a_town.minimum,
      b_served - b_town.minimum,
      b_town.demand - b_town.minimum,
    )
  }
}

proof fn fractions_are_exact(a: Mbps, a_total: Mbps, b: Mbps, b_total: Mbps) {
  require a < a_total, b < b_total
  claim (fraction(a, a_total) < fraction(b, b_total)) == (a * b_total < b * a_total)
  claim (fraction(a, a_total) > fraction(b, b_total)) == (a * b_total > b * a_total)

  (x, y, both) = (fraction(a, a_total), fraction(b, b_total), a_total * b_total)
  prove 0 < both < whole
  prove x * both <= a * b_total * whole < (x + 1) * both
  prove y * both <= b * a_total * whole < (y + 1) * both
}

// What a town wants, without its name and place.
data Want { minimum: Mbps, extra: Mbps }

// The fewest Mbps that bring a town up to this level.
fn Want.mbps_to_reach(self, level: Level) -> Int {
  if level <= whole { part_of(@minimum, level) } else { @minimum + part_of(@extra, level - whole) }
}

// Rounds up.
fn part_of(mbps: Mbps, share: Int) -> Int {
  Int((i128(mbps) * share + (whole - 1)) >> fraction_bits)
}

// What each of `members` gets if the capacity is handed out one Mbps at a time, to the worst off of
// them. They're positions in `towns`, in rising order, and want at least the capacity between them.
pub fn share_out(capacity: Size, members: [Size], towns: [Town]) -> List<Size> {
  wants = members.map(at => Want {
    minimum: towns[at].minimum,
    extra: towns[at].demand - towns[at].minimum,
  })

  level = highest_level(capacity, wants)
  var portions = wants.map(want => Size(want.mbps_to_reach(level)))

  // What's left is too little for all the towns that are tied at that level.
  var left = capacity - portions.sum()
  for at, want in wants {
    if left > 0 and want.mbps_to_reach(level + 1) > portions[at] {
      portions[at] += 1
      left -= 1
    }
  }

  portions
}

// The highest level that the capacity can bring every town up to, or any that uses all of it.
fn highest_level(capacity: Size, wants: [Want]) -> Level {
  var reachable = 0, too_high = 2 * whole + 1
  while too_high - reachable > 1 {
    level = reachable + (too_high - reachable) / 2
    needed = wants.sum(want => want.mbps_to_reach(level))
    if needed == capacity { return level }
    if needed < capacity { reachable = level } else { too_high = level }
  }

  reachable
}
