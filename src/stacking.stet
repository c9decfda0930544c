// Stacks a given number of layers, from the root to the cap.
import ./counts
import ./footholds { Footholds }
import ./groove { Height }
import ./jumps { Care }
import ./layer { Layer }
import ./plan { is_weld, keeps_to_process, lies_on }
import ./process { Process }
import ./seam { Seam }
import ./sites { sites_on }

// A layer didn't fit on those below it, which have this many beads at all stations together.
pub data DeadEnd { beads: Int }

// If it's given each station's footholds, it ends every layer on one.
pub fn stack(
  seam: Seam,
  layer_count: Int,
  process: Process,
  footholds: [Footholds]?,
  care: Care,
) -> List<Layer> {
  require layer_count >= 1, process.root is none or layer_count >= 2
  claim if succeeds {
    result.size == layer_count and is_weld(result, seam, process)
  }

  var layers = List<Layer>(), bottoms: List<Height> = List.filled(seam.stations.size, 0)
  for index in 0..layer_count {
    invariant every at, laid in layers {
      keeps_to_process(laid, process.role(at, layer_count), seam.stations, process)
    }

    invariant if index == 0 {
      every bottom in bottoms { bottom == 0 }
    } else {
      (every fill in layers[0].fills { fill.bottom == 0 })
        and every at, fill in layers[index - 1].fills { bottoms[at] == fill.top }
    }

    invariant if index == layer_count {
      every bottom in bottoms { bottom >= seam.joint.thickness + process.cap_height }
    }

    role = process.role(index, layer_count)
    sites = sites_on(seam, bottoms, role, layer_count - index - 1, process, footholds, care)
    chosen = counts.choose(sites, process, seam.joint.spacing) catch _ {
      fail DeadEnd { beads: layers.sum(laid => laid.fills.sum(fill => fill.count)) }
    }

    layer = Layer.lay(sites, chosen, process) else panic("the counts were chosen to fit")
    bottoms = layer.fills.map(fill => fill.top)
    layers.push(layer)
  }

  layers
}
