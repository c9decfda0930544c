// Looks for a number of layers that can be stacked into a weld.
import ./layer { Layer }
import ./levels
import ./plan { NoPlan, is_weld }
import ./process { Process }
import ./seam { Seam }
import ./sites { average_groove }
import ./stacking { smooth_stack }
import ./survey { footholds_for, require_root_fits, survey }

// Returns the layers of a weld, with the first number of them for which it finds one.
pub fn find_layers(seam: Seam, process: Process, patience: Waste = usual_patience) -> List<Layer> {
  claim if succeeds { is_weld(result, seam, process) }

  // The stations all have the same heights, and only differ in their widths.
  layer_counts = levels.layer_counts(seam.stations[0].groove, process)
  if layer_counts.is_empty() {
    require_root_fits(seam.stations[0], process)
    fail NoPlan.layers_miss_cap
  }

  // The quick search suits most seams. It comes first, so that their seeds keep their plans. It
  // leaves until last any number of layers that has too little room for narrow beads.
  has_width_limit = process.max_width is not none
  var needs_survey = has_width_limit or process.cap_areas is not none or seam.joint.cap_overlap > 0
  average = average_groove(seam.stations)
  var possible = copy layer_counts, waste = Waste {}
  for is_roomy in [true, false] {
    for layer_count in layer_counts {
      if has_width_limit and not possible.has(layer_count) { continue }
      if levels.has_room_for_width(seam.stations, average, layer_count, process) != is_roomy {
        continue
      }

      layers = smooth_stack(seam, layer_count, process, footholds: none) catch dead_end {
        // These limits may only be met at the top of each stack, so first see what's possible.
        if needs_survey { possible = survey(seam, layer_counts, process).1 }
        needs_survey = false

        // With a narrow range of areas, most stacks get stuck just short of the cap. If the second
        // search can't tell either, one of the rest may still be lucky.
        was_patient = not waste.has_reached(patience)
        waste = Waste { stacks: waste.stacks + 1, beads: waste.beads + dead_end.beads }
        if was_patient and waste.has_reached(patience) {
          if search_footholds(seam, layer_counts, process) is some(found) { return found }
        }

        continue
      }

      return layers
    }
  }

  search_footholds(seam, layer_counts, process) else fail NoPlan.areas_too_close
}

// The stacks that the quick search has thrown away, and their beads at all stations together.
pub data Waste { stacks: Int = 0, beads: Int = 0 }

// After this much, the second search gets its turn early. That's a few seconds' work, which isn't
// timed by a clock because a recipe always has to give the same plan.
const usual_patience = Waste { stacks: 3, beads: 10_000_000 }

fn Waste.has_reached(self, limit: Waste) -> Bool {
  @stacks >= limit.stacks and @beads >= limit.beads
}

// The quick search can lay a layer that leaves those above it stuck, which keeping to the footholds
// rules out. This fails if they show that there's no plan, and returns none if there's no telling.
fn search_footholds(seam: Seam, layer_counts: [Int], process: Process) -> List<Layer>? {
  require layer_counts.size >= 1
  require layer_counts.all(count => count >= if process.root is none { 1 } else { 2 })
  claim if succeeds and result is some(layers) { is_weld(layers, seam, process) }

  // They're bands of heights, so they say nothing if every bead has to have one exact area.
  areas = process.all_areas()
  if process.root is none and areas.min_area == areas.max_area { return none }

  // The first number of layers usually does, and it's quicker to survey for it alone.
  first = smooth_stack(
    seam,
    layer_counts[0],
    process,
    footholds_for(seam, layer_counts[0], process),
  ) catch _ {
    none
  }

  if first is not none { return first }

  (footholds, allowed_counts) = survey(seam, layer_counts, process)
  for layer_count in allowed_counts.filter(count => count != layer_counts[0]) {
    layers = smooth_stack(seam, layer_count, process, footholds) catch _ { continue }
    return layers
  }

  none
}
