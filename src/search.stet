// Looks for a number of layers that can be stacked into a weld.
//
// There are two searches. The quick one stacks each number in turn, and can lay a layer that leaves
// those above it stuck. The second surveys the seam first and keeps to its footholds, which rules
// that out. They may give different plans, so the order of their turns has to stay as it is.
import ./jumps { smooth_stack }
import ./layer { Layer }
import ./levels
import ./plan { NoPlan, is_weld }
import ./process { Process }
import ./seam { Seam }
import ./survey { Survey, footholds_for, require_fillable, require_root_fits }

// Returns the layers of a weld, with the first number of them for which it finds one.
pub fn find_layers(seam: Seam, process: Process, patience: Waste = usual_patience) -> List<Layer> {
  claim if succeeds { is_weld(result, seam, process) }

  // The stations all have the same heights, and only differ in their widths.
  layer_counts = levels.layer_counts(seam.stations[0].groove, process)
  if layer_counts.is_empty() {
    require_root_fits(seam.stations[0], process)
    fail NoPlan.layers_miss_cap
  }

  // The first stack suits most seams.
  var quick = QuickSearch.new(layer_counts)
  if quick.resume(seam, process, until: Waste { stacks: 1 }) is some(layers) { return layers }

  // These limits may only be met at the top of each stack, so see what's possible before making
  // more. Without a width limit, the survey may only refuse the seam. Skipping numbers of layers
  // there too would change the waste, and so which search gives the plan.
  if process.max_width is not none {
    quick.keep_only(Survey.new(seam, layer_counts, process).layer_counts)
  } else if process.cap_areas is not none or seam.joint.cap_overlap > 0 {
    require_fillable(seam, layer_counts, process)
  }

  if quick.resume(seam, process, until: patience) is some(layers) { return layers }

  // With a narrow range of areas, most stacks get stuck just short of the cap.
  if search_footholds(seam, layer_counts, process) is some(layers) { return layers }

  // The second search can't tell either, but one of the remaining stacks may still be lucky.
  quick.resume(seam, process, until: none) else fail NoPlan.areas_too_close
}

// The stacks that the quick search has thrown away, and their beads at all stations together.
pub data Waste { stacks: Int = 0, beads: Int = 0 }

// After this much, the second search gets its turn early. That's a few seconds' work, which isn't
// timed by a clock because a recipe always has to give the same plan.
const usual_patience = Waste { stacks: 3, beads: 10_000_000 }

fn Waste.has_reached(self, limit: Waste) -> Bool {
  @stacks >= limit.stacks and @beads >= limit.beads
}

// How far the quick search has come.
type QuickSearch {
  untried: Deque<Int>,    // Numbers of layers, in order of preference.
  postponed: Deque<Int>,  // Those that have too little room for narrow beads, and come last.
  waste: Waste,
}

fn QuickSearch.new(layer_counts: [Int]) -> QuickSearch {
  var untried = Deque<Int>()
  for count in layer_counts { untried.push_back(count) }
  QuickSearch { untried, postponed: Deque(), waste: Waste {} }
}

// Returns the first stack that makes a weld. It stops with none once the search as a whole has
// wasted as much as `until`, or has tried every number of layers.
fn QuickSearch.resume(edit self, seam: Seam, process: Process, until: Waste?) -> List<Layer>? {
  claim if result is some(layers) { is_weld(layers, seam, process) }

  loop {
    if until is some(limit) and @waste.has_reached(limit) { return none }

    layer_count = try @next_layer_count(seam, process)
    layers = smooth_stack(seam, layer_count, process, footholds: none) catch dead_end {
      @waste = Waste { stacks: @waste.stacks + 1, beads: @waste.beads + dead_end.beads }
      continue
    }

    return layers
  }
}

// Checking for room is slow on a thick plate, so a number is only checked when its turn comes.
fn QuickSearch.next_layer_count(edit self, seam: Seam, process: Process) -> Int? {
  while @untried.pop_front() is some(count) {
    if levels.has_room_for_width(seam.stations, count, process) { return count }
    @postponed.push_back(count)
  }

  @postponed.pop_front()
}

fn QuickSearch.keep_only(edit self, layer_counts: [Int]) {
  @untried.retain(count => layer_counts.has(count))
  @postponed.retain(count => layer_counts.has(count))
}

// The second search. It fails if the footholds show that there's no plan, and returns none if
// there's no telling.
fn search_footholds(seam: Seam, layer_counts: [Int], process: Process) -> List<Layer>? {
  require layer_counts.size >= 1
  require layer_counts.all(count => count >= if process.root is none { 1 } else { 2 })
  claim if succeeds and result is some(layers) { is_weld(layers, seam, process) }

  // Footholds are bands of heights, so they say nothing if every bead has to have one exact area.
  areas = process.all_areas()
  if process.root is none and areas.min_area == areas.max_area { return none }

  // The first number of layers usually does, and it's quicker to survey for it alone.
  preferred = layer_counts[0]
  first = smooth_stack(seam, preferred, process, footholds_for(seam, preferred, process)) catch _ {
    none
  }

  if first is not none { return first }

  survey = Survey.new(seam, layer_counts, process)
  for layer_count in survey.layer_counts.filter(count => count != preferred) {
    layers = smooth_stack(seam, layer_count, process, survey.footholds) catch _ { continue }
    return layers
  }

  none
}
