// A layout with its bands settled and its towns divided. The screen and the beam list both come
// from a Plan, and there's no way to make one that breaks a rule.
import ./bands {
  differ_only_in_bands, has_no_clash, keeps_clear_bands, settle_bands, wastes_no_band,
}
import ./geometry {
  Point, are_far_enough, is_at_least, is_inside, overlap_is_too_close, separation_is_between_edges,
}
import ./layout { Layout }
import ./service { Service, divide_demand, is_best, is_sound, nobody_is_short_needlessly }
import ./towns { Town }

pub type Plan {
  pub readonly towns: Frozen<List<Town>>,
  pub readonly layout: Layout,
  pub readonly service: Service,
  // The positions of the towns that are left short, with the largest shortfall first.
  pub readonly short_towns: List<Size>,
}
  claim has_no_clash(@layout), wastes_no_band(@layout)
  claim is_sound(@service, @towns.value, @layout.beams)
  claim is_best(@service.shares, @towns.value, @layout.beams)
  claim ranks_shortfalls(@short_towns, @service.unserved)

// The list has every town that's short and no other, each once, with the largest shortfall first.
pub spec fn ranks_shortfalls(short_towns: [Size], unserved: [Size]) -> Bool {
  (every town in short_towns { town < unserved.size and unserved[town] > 0 })
    and (every town, mbps in unserved {
      if mbps > 0 { short_towns.has(town) }
    })
    and every at, later in short_towns {
      every earlier in short_towns[..at] {
        earlier != later and unserved[earlier] >= unserved[later]
      }
    }
}

pub fn Plan.new(take towns: Frozen<List<Town>>, wanted: Layout) -> Plan {
  claim result.towns == towns, differ_only_in_bands(result.layout, wanted)
  claim keeps_clear_bands(result.layout, wanted)

  // A plan's own layout comes back unchanged, which undo and opening a saved list rely on.
  claim if has_no_clash(wanted) and wastes_no_band(wanted) { result.layout == wanted }

  var layout = wanted
  settle_bands(edit layout)
  service = divide_demand(towns.value, layout.beams)
  short_towns = rank_shortfalls(service.unserved)
  Plan { towns, layout, service, short_towns }
}

fn rank_shortfalls(unserved: [Size]) -> List<Size> {
  claim ranks_shortfalls(result, unserved)

  var short = List<Size>()
  for at, mbps in unserved {
    invariant every town in short { town < at }
    invariant every i in 0..short.size {
      every j in 0..i { short[j] != short[i] }
    }

    if mbps > 0 { short.push(at) }
  }

  short.sort_by_int(at => -unserved[at])
  short
}

// No customer, wherever they are, hears two beams on one band.
pub proof fn no_place_is_jammed(plan: Plan, place: Point, a: Size, b: Size) {
  require a < b < plan.layout.beams.size
  require is_inside(place, plan.layout.beams[a].spot), is_inside(place, plan.layout.beams[b].spot)
  claim plan.layout.beams[a].band is none or plan.layout.beams[a].band != plan.layout.beams[b].band

  overlap_is_too_close(
    plan.layout.beams[a].spot,
    plan.layout.beams[b].spot,
    plan.layout.separation,
    place,
  )
}

// Customers of two beams on one band are at least the separation apart, wherever they are.
pub proof fn customers_are_kept_apart(plan: Plan, a: Size, in_a: Point, b: Size, in_b: Point) {
  require a < b < plan.layout.beams.size
  require is_inside(in_a, plan.layout.beams[a].spot), is_inside(in_b, plan.layout.beams[b].spot)
  require plan.layout.beams[a].band is some(band) and plan.layout.beams[b].band == band
  claim is_at_least(plan.layout.separation, in_a, in_b)

  separation_is_between_edges(
    plan.layout.beams[a].spot,
    plan.layout.beams[b].spot,
    plan.layout.separation,
    in_a,
    in_b,
  )
}

// A beam that's far enough from all the others is never left without a band.
pub proof fn lone_beam_has_band(plan: Plan, lone: Size) {
  require lone < plan.layout.beams.size
  require every at, beam in plan.layout.beams {
    at == lone or are_far_enough(plan.layout.beams[lone].spot, beam.spot, plan.layout.separation)
  }

  claim plan.layout.beams[lone].band is not none
}

// Why a town is left short.
pub table Cause | text: Str {
  no_beam       | "no beam"
  no_band       | "no band"
  full          | "beams full"
}

// Exactly one of these is true of a town that's short. "Beams full" means what it says: every
// working beam over the town is at its capacity.
pub spec fn is_true_cause(cause: Cause, plan: Plan, town: Size) -> Bool {
  (place, beams) = (plan.towns.value[town].place, plan.layout.beams)
  is_covered = any beam in beams { is_inside(place, beam.spot) }
  is_reached = any beam in beams { is_inside(place, beam.spot) and beam.band is not none }
  match cause {
    :no_beam => not is_covered
    :no_band => is_covered and not is_reached
    :full => is_reached and every at, beam in beams {
      if is_inside(place, beam.spot) and beam.band is not none {
        plan.service.loads[at] == beam.capacity
      }
    }
  }
}

// Returns none if the town has all that it wants.
pub fn Plan.cause_of_shortfall(self, town: Size) -> Cause? {
  require town < @towns.value.size
  claim (result is none) == (@service.unserved[town] == 0)
  claim if result is some(cause) { is_true_cause(cause, self, town) }

  if @service.unserved[town] == 0 { return none }
  over = @layout.beams.filter(beam => beam.spot.covers(@towns.value[town].place))
  if over.is_empty() { return :no_beam }
  if over.all(beam => beam.band is none) { return :no_band }

  proof nobody_is_short_needlessly(@service, @towns.value, @layout.beams, town)
  :full
}
