// The command line, and the recipe that it describes.
import cli
import ./process { BeadRange, Process, RootPass }
import ./seam { Joint }
import ./units { Degrees, Millimeters, SquareMillimeters, area_step }

type Along = Millimeters where 0 < it <= 1_000_000_000, "must be above 0, and at most 1000000000"
type Across = Millimeters where 0 <= it <= 1_000, "must be from 0 to 1000"
type Depth = Millimeters where 0 < it <= 1_000, "must be above 0, and at most 1000"
type Width = Millimeters where 0 < it <= 1_000, "must be above 0, and at most 1000"
type Bevel = Degrees where 0 <= it <= 80, "must be from 0 to 80"
type BeadArea = SquareMillimeters where 0 < it <= 100_000, "must be above 0, and at most 100000"

// Generates a seam whose gap and bevels wander, and plans the beads that fill its groove.
pub data Options {
  seed: u64 = 1,                  // picks the seam
  length: Along = 2_000,          // the seam's length
  spacing: Along = 20,            // from one station to the next
  wavelength: Along = 600,        // roughly, from one widest place to the next
  thickness: Depth = 25,          // the plates' thickness
  root_face: Across = 1.5,        // the upright part of each edge, below its bevel
  gap: Across = 4,                // the nominal root gap
  gap_wander: Across = 2,         // how far the gap may stray, either way
  bevel: Bevel = 25,              // each plate's nominal bevel, from upright
  bevel_wander: Bevel = 5,        // how far each bevel may stray, either way
  min_area: BeadArea = 16,        // the smallest bead's cross-section
  max_area: BeadArea = 22,        // the largest bead's cross-section
  max_width: Width?,              // the widest that a bead may be at its top (no limit by default)
  layer: Depth = 3,               // the preferred thickness of a layer
  min_layer: Depth = 1.5,         // the thinnest that a layer may be
  max_layer: Depth = 6.5,         // the thickest that a layer may be
  cap_height: Across = 1.5,       // how far above the plate the cap has to come
  max_reinforcement: Across = 3,  // how far above the plate it may come
  root_min_area: BeadArea?,       // make layer 1 a root pass: one bead of at least this area
  root_max_area: BeadArea?,       // the largest that the root bead may be
  root_min_layer: Depth?,         // the thinnest root pass (--min-layer by default)
  root_max_layer: Depth?,         // the thickest root pass (--max-layer by default)
  cap_min_area: BeadArea?,        // give the cap its own range, from this area
  cap_max_area: BeadArea?,        // the largest that a cap bead may be
  cap_overlap: Across = 0,        // how far the cap spreads onto each plate
  csv: cli.File?,                 // also save every bead at every station here
  svg: cli.File?,                 // also save a drawing here
  all_sections: Bool,             // draw every station's cross-section, not just the key ones
}
  where root_face <= thickness, "--root-face is above --thickness",
    gap_wander <= gap, "--gap-wander is above --gap",
    gap + gap_wander <= 1_000, "--gap and --gap-wander add up to more than 1000",
    bevel_wander <= bevel, "--bevel-wander is above --bevel",
    bevel + bevel_wander <= 80, "--bevel and --bevel-wander add up to more than 80",
    min_area <= max_area, "--min-area is above --max-area",
    min_layer <= layer <= max_layer, "--layer isn't between --min-layer and --max-layer",
    cap_height <= max_reinforcement, "--cap-height is above --max-reinforcement",
    svg is not none or not all_sections, "--all-sections needs --svg",
    root_min_area is none or root_max_area is not none, "--root-min-area needs --root-max-area",
    root_max_area is none or root_min_area is not none, "--root-max-area needs --root-min-area",
    is_in_order(root_min_area, root_max_area), "--root-min-area is above --root-max-area",
    root_min_layer is none or root_min_area is not none,
    "--root-min-layer needs --root-min-area and --root-max-area",
    root_max_layer is none or root_min_area is not none,
    "--root-max-layer needs --root-min-area and --root-max-area",
    (root_min_layer else min_layer) <= (root_max_layer else max_layer),
    "--root-min-layer is above --root-max-layer (they default to --min-layer and --max-layer)",
    cap_min_area is none or cap_max_area is not none, "--cap-min-area needs --cap-max-area",
    cap_max_area is none or cap_min_area is not none, "--cap-max-area needs --cap-min-area",
    is_in_order(cap_min_area, cap_max_area), "--cap-min-area is above --cap-max-area",
    cap_overlap == 0 or cap_height > 0, "--cap-overlap needs a --cap-height above 0"

fn is_in_order(least: BeadArea?, most: BeadArea?) -> Bool {
  (some(low), some(high)) = (least, most) else return true
  low <= high
}

pub Options is cli.Cli {
  length as "--length MM"
  spacing as "--spacing MM"
  wavelength as "--wavelength MM"
  thickness as "--thickness MM"
  root_face as "--root-face MM"
  gap as "--gap MM"
  gap_wander as "--gap-wander MM"
  bevel as "--bevel DEGREES"
  bevel_wander as "--bevel-wander DEGREES"
  min_area as "--min-area MM2"
  max_area as "--max-area MM2"
  max_width as "--max-width MM"
  layer as "--layer MM"
  min_layer as "--min-layer MM"
  max_layer as "--max-layer MM"
  cap_height as "--cap-height MM"
  max_reinforcement as "--max-reinforcement MM"
  root_min_area as "--root-min-area MM2"
  root_max_area as "--root-max-area MM2"
  root_min_layer as "--root-min-layer MM"
  root_max_layer as "--root-max-layer MM"
  cap_min_area as "--cap-min-area MM2"
  cap_max_area as "--cap-max-area MM2"
  cap_overlap as "--cap-overlap MM"
}

pub fn Options.joint(self) -> Joint {
  Joint {
    length: @length.units,
    spacing: @spacing.units,
    wavelength: @wavelength.units,
    thickness: @thickness.units,
    root_face: @root_face.units,
    gap: @gap.units,
    gap_wander: @gap_wander.units,
    bevel: @bevel.units,
    bevel_wander: @bevel_wander.units,
    cap_overlap: @cap_overlap.units,
  }
}

pub fn Options.process(self) -> Process {
  Process {
    fill_areas: bead_range(@min_area, @max_area),
    layer: @layer.units,
    min_layer: @min_layer.units,
    max_layer: @max_layer.units,
    cap_height: @cap_height.units,
    max_reinforcement: @max_reinforcement.units,
    root: @root_pass(),
    cap_areas: @cap_areas(),
    max_width: @max_width.map(width => width.units),
  }
}

fn Options.root_pass(self) -> RootPass? {
  RootPass {
    areas: bead_range(try @root_min_area, try @root_max_area),
    min_layer: (@root_min_layer else @min_layer).units,
    max_layer: (@root_max_layer else @max_layer).units,
  }
}

fn Options.cap_areas(self) -> BeadRange? { bead_range(try @cap_min_area, try @cap_max_area) }

fn bead_range(least: BeadArea, most: BeadArea) -> BeadRange {
  BeadRange { min_area: least.units * area_step, max_area: most.units * area_step }
}
