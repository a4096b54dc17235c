// A layout with its bands settled and its towns divided. The screen and the beam list both come
// from a Plan, and there's no way to make one that breaks a rule.
import ./bands {
  differ_only_in_bands, has_no_clash, keeps_clear_bands, pins_fit, settle_bands, wastes_no_band,
}
import ./geometry {
  Point, are_far_enough, is_at_least, is_inside, overlap_is_too_close, separation_is_between_edges,
}
import ./layout { Layout }
import ./service { Service, divide_demand, is_best, is_fair, is_sound, nobody_is_short_needlessly }
import ./towns { Mbps, Town, max_mbps }

pub type Plan {
  pub readonly towns: Frozen<List<Town>>,
  pub readonly layout: Layout,
  pub readonly service: Service,
  // The positions of the towns that are left short, with the neediest first.
  pub readonly short_towns: List<Size>,
}
  claim has_no_clash(@layout), wastes_no_band(@layout)
  claim is_sound(@service, @towns.value, @layout.beams)
  claim is_best(@service.shares, @towns.value, @layout.beams)
  claim is_fair(@service.served, @towns.value, @layout.beams)
  claim ranks_shortfalls(@short_towns, @service, @towns.value)

// The list has every town that's short and no other, each once and in order.
pub spec fn ranks_shortfalls(short_towns: [Size], service: Service, towns: [Town]) -> Bool {
  service.served.size == towns.size
    and service.unserved.size == towns.size
    and (every town in short_towns { town < towns.size and service.unserved[town] > 0 })
    and (every town, mbps in service.unserved {
      if mbps > 0 { short_towns.has(town) }
    })
    and every at, later in short_towns {
      every earlier in short_towns[..at] { is_listed_before(earlier, later, service, towns) }
    }
}

// Towns below their minimum come first, by most Mbps below it, and then the others by most Mbps
// short. Ties are in the order of the file.
spec fn is_listed_before(a: Int, b: Int, service: Service, towns: [Town]) -> Bool {
  (a_below, b_below) = (towns[a].minimum - service.served[a], towns[b].minimum - service.served[b])
  if a_below > 0 or b_below > 0 { return a_below > b_below or (a_below == b_below and a < b) }
  service.unserved[a] > service.unserved[b]
    or (service.unserved[a] == service.unserved[b] and a < b)
}

pub fn Plan.new(take towns: Frozen<List<Town>>, wanted: Layout) -> Plan {
  proved require pins_fit(wanted)
  claim result.towns == towns, differ_only_in_bands(result.layout, wanted)
  claim keeps_clear_bands(result.layout, wanted)

  // A plan's own layout comes back unchanged, which undo and opening a saved list rely on.
  claim if has_no_clash(wanted) and wastes_no_band(wanted) { result.layout == wanted }

  var layout = wanted
  settle_bands(edit layout)
  service = divide_demand(towns.value, layout.beams)
  short_towns = rank_shortfalls(service, towns.value)
  Plan { towns, layout, service, short_towns }
}

// The same plan with one more beam pinned. Nothing has to be worked out again.
pub fn Plan.with_pin(self, at: Size) -> Plan {
  require at < @layout.beams.size, @layout.beams[at].band is not none

  var layout = @layout
  layout.beams[at].is_pinned = true
  Plan { ..self, layout }
}

fn rank_shortfalls(service: Service, towns: [Town]) -> List<Size> {
  require service.served.size == towns.size, service.unserved.size == towns.size
  proved require every mbps in service.unserved { mbps <= max_mbps }
  claim ranks_shortfalls(result, service, towns)

  var short = List<Size>()
  for at, mbps in service.unserved {
    invariant every i in 0..short.size {
      every j in 0..i { short[j] < short[i] }
    }

    if mbps > 0 { short.push(at) }
  }

  short.sort_by_int(at => {
    below = towns[at].below_minimum(service.served[at])
    if below > 0 { -max_mbps - below } else { -service.unserved[at] }
  })

  short
}

// How many Mbps the town lacks of its minimum.
pub fn Plan.below_minimum(self, town: Size) -> Mbps {
  @towns.value[town].below_minimum(@service.served[town])
}

// No customer, wherever they are, hears two beams on one band.
pub proof fn no_place_is_jammed(plan: Plan, place: Point, a: Size, b: Size) {
  require a < b < plan.layout.beams.size
  require is_inside(place, plan.layout.beams[a].spot), is_inside(place, plan.layout.beams[b].spot)
  claim plan.layout.beams[a].band is none or plan.layout.beams[a].band != plan.layout.beams[b].band

  overlap_is_too_close(
    plan.layout.beams[a].spot,
    plan.layout.beams[b].spot,
    plan.layout.separation,
    place,
  )
}

// Customers of two beams on one band are at least the separation apart, wherever they are.
pub proof fn customers_are_kept_apart(plan: Plan, a: Size, in_a: Point, b: Size, in_b: Point) {
  require a < b < plan.layout.beams.size
  require is_inside(in_a, plan.layout.beams[a].spot), is_inside(in_b, plan.layout.beams[b].spot)
  require plan.layout.beams[a].band is some(band) and plan.layout.beams[b].band == band
  claim is_at_least(plan.layout.separation, in_a, in_b)

  separation_is_between_edges(
    plan.layout.beams[a].spot,
    plan.layout.beams[b].spot,
    plan.layout.separation,
    in_a,
    in_b,
  )
}

// A beam that's far enough from all the others is never left without a band.
pub proof fn lone_beam_has_band(plan: Plan, lone: Size) {
  require lone < plan.layout.beams.size
  require every at, beam in plan.layout.beams {
    at == lone or are_far_enough(plan.layout.beams[lone].spot, beam.spot, plan.layout.separation)
  }

  claim plan.layout.beams[lone].band is not none
}

// Why a town is left short.
pub table Cause | text: Str {
  no_beam       | "no beam"
  no_band       | "no band"
  full          | "beams full"
}

// Exactly one of these is true of a town that's short. "Beams full" means what it says: every
// working beam over the town is at its capacity.
pub spec fn is_true_cause(cause: Cause, plan: Plan, town: Size) -> Bool {
  (place, beams) = (plan.towns.value[town].place, plan.layout.beams)
  is_covered = any beam in beams { is_inside(place, beam.spot) }
  is_reached = any beam in beams { is_inside(place, beam.spot) and beam.band is not none }
  match cause {
    :no_beam => not is_covered
    :no_band => is_covered and not is_reached
    :full => is_reached and every at, beam in beams {
      if is_inside(place, beam.spot) and beam.band is not none {
        plan.service.loads[at] == beam.capacity
      }
    }
  }
}

// Returns none if the town has all that it wants.
pub fn Plan.cause_of_shortfall(self, town: Size) -> Cause? {
  require town < @towns.value.size
  claim (result is none) == (@service.unserved[town] == 0)
  claim if result is some(cause) { is_true_cause(cause, self, town) }

  if @service.unserved[town] == 0 { return none }
  over = @layout.beams.filter(beam => beam.spot.covers(@towns.value[town].place))
  if over.is_empty() { return :no_beam }
  if over.all(beam => beam.band is none) { return :no_band }

  proof nobody_is_short_needlessly(@service, @towns.value, @layout.beams, town)
  :full
}
