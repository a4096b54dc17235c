// Every change of band interrupts customers, so an edit may change a beam's band only if it has to,
// or the plan would be worse without that change. This keeps that rule, by giving each beam its old
// band back where it can.
//
// `old_beams` are the beams as they were before the edit, or as they were listed.
import ./bands { differ_only_in_bands, pins_fit, settle_bands, with_bands }
import ./judge { Judge }
import ./layout { Band, Beam, Layout, Neighbors }
import ./merit { count_with_band }

// Gives each beam its old band back, unless that can't be done or makes the plan worse. One beam's
// return may let another go back, so this repeats until none can. It ends, since each round leaves
// a better plan, or one as good with fewer changes.
pub fn undo_needless_changes(
  edit layout: Layout,
  old_beams: [Beam],
  neighbors: Neighbors,
  judge: Judge,
) {
  proved require pins_fit(layout)
  claim differ_only_in_bands(layout, old layout)

  retuning = Retuning(old_beams, layout.beams)
  loop {
    // Making one change without another may have left a band free.
    settle_bands(edit layout)
    var readings = judge.read(layout.beams)
    has_changed = retuning.put_back(edit layout, neighbors, (now, trial) => {
      readings = judge.approve(readings, now, trial, allows_tie: true) else return false
      true
    })

    if not has_changed { return }
  }
}

// The same, for a layout in which every beam has a band. No town has to be measured then, since any
// bands are as good as these unless they leave a beam out.
pub fn undo_needless_swaps(edit layout: Layout, old_beams: [Beam]) {
  require count_with_band(layout.beams) == layout.beams.size
  claim differ_only_in_bands(layout, old layout)

  retuning = Retuning(old_beams, layout.beams)
  if not retuning.has_lost_band(layout.beams) { return }

  neighbors = layout.neighbors()
  loop {
    has_changed =
      retuning.put_back(edit layout, neighbors, (_, trial) => count_with_band(trial) == trial.size)
    if not has_changed { return }
  }
}

type Retuning {
  // The band that each beam had. One that's new had none.
  old_bands: List<Band?>,
  // The order in which the beams try to go back.
  turns: List<Size>,
}

fn Retuning.new(old_beams: [Beam], beams: [Beam]) -> Retuning {
  old_by_number = Map.of(old_beams, beam => (beam.number, beam))
  was_moved = beams.map(
    beam => old_by_number.get(beam.number) is some(old_beam) and old_beam.spot != beam.spot
  )
  Retuning {
    old_bands: beams.map(beam => (try old_by_number.get(beam.number)).band),

    // A beam that was moved into a clash is the first to give way, so its turn is last.
    turns: List.filled_by(beams.size, at => Size(at)).sorted_by(at => was_moved[at]),
  }
}

// Whether any beam had a band, and is no longer on it.
fn Retuning.has_lost_band(self, beams: [Beam]) -> Bool {
  for at, old_band in @old_bands {
    if old_band is not none and old_band != beams[at].band { return true }
  }

  false
}

// Gives each beam one turn to go back, and returns whether any did. `is_no_worse` takes the beams
// as they are and as they would be. It's asked only if that changes which beams have a band, since
// a plan's merit depends on nothing else.
fn Retuning.put_back(
  self,
  edit layout: Layout,
  neighbors: Neighbors,
  is_no_worse: fn([Beam], [Beam]) -> Bool,
) -> Bool {
  claim differ_only_in_bands(layout, old layout)

  var has_changed = false
  for first in @turns {
    if layout.beams[first].band == @old_bands[first] { continue }
    returning = @must_go_back(first, layout, neighbors) else continue

    // Only a beam that gets a band again can make up for one that loses its own.
    one_gains = returning.any(at => layout.beams[at].band is none)
    if not one_gains and returning.any(at => @old_bands[at] is none) { continue }

    trial = with_bands(layout, returning, returning.map(at => @old_bands[at]))
    if one_gains and not is_no_worse(layout.beams, trial.beams) { continue }
    (layout, has_changed) = (trial, true)
  }

  has_changed
}

// The beams that have to go back to their old bands if `first` does, or none if they can't.
fn Retuning.must_go_back(self, first: Size, layout: Layout, neighbors: Neighbors) -> List<Size>? {
  var returning = Set.of([first]), waiting: List<Size> = [first]
  while waiting.pop() is some(at) {
    band = @old_bands[at] else continue
    if band >= layout.band_count { return none }
    for near in neighbors[at] {
      if layout.beams[near].band == some(band) and returning.add(near) { waiting.push(near) }
      if @old_bands[near] == some(band) and returning.has(near) { return none }
    }
  }

  returning.keys()
}
