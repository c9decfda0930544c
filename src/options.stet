// The command line, and the recipe that it describes.
import cli
import ./seam { Joint }
import ./units { Degrees, Millimeters }

type Along = Millimeters where 0 < it <= 1_000_000_000, "must be above 0, and at most 1000000000"
type Across = Millimeters where 0 <= it <= 1_000, "must be from 0 to 1000"
type Depth = Millimeters where 0 < it <= 1_000, "must be above 0, and at most 1000"
type Bevel = Degrees where 0 <= it <= 80, "must be from 0 to 80"

// Generates a seam whose gap and bevels wander, and plans the beads that fill its groove.
pub data Options {
  seed: u64 = 1,             // picks the seam
  length: Along = 1_000,     // the seam's length
  spacing: Along = 10,       // from one station to the next
  wavelength: Along = 400,   // roughly, from one widest place to the next
  thickness: Depth = 25,     // the plates' thickness
  root_face: Across = 1.5,   // the upright part of each edge, below its bevel
  gap: Across = 3,           // the nominal root gap
  gap_wander: Across = 1.5,  // how far the gap may stray, either way
  bevel: Bevel = 30,         // each plate's nominal bevel, from upright
  bevel_wander: Bevel = 4,   // how far each bevel may stray, either way
}
  where root_face <= thickness, "--root-face is above --thickness",
    gap_wander <= gap, "--gap-wander is above --gap",
    gap + gap_wander <= 1_000, "--gap and --gap-wander add up to more than 1000",
    bevel_wander <= bevel, "--bevel-wander is above --bevel",
    bevel + bevel_wander <= 80, "--bevel and --bevel-wander add up to more than 80"

pub Options is cli.Cli {
  length as "--length MM"
  spacing as "--spacing MM"
  wavelength as "--wavelength MM"
  thickness as "--thickness MM"
  root_face as "--root-face MM"
  gap as "--gap MM"
  gap_wander as "--gap-wander MM"
  bevel as "--bevel DEGREES"
  bevel_wander as "--bevel-wander DEGREES"
}

pub fn Options.joint(self) -> Joint {
  Joint {
    length: @length.units,
    spacing: @spacing.units,
    wavelength: @wavelength.units,
    thickness: @thickness.units,
    root_face: @root_face.units,
    gap: @gap.units,
    gap_wander: @gap_wander.units,
    bevel: @bevel.units,
    bevel_wander: @bevel_wander.units,
  }
}
