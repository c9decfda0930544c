// Generates a seam whose root gap and bevels wander smoothly along its length.
import random
import extra/perlin
import ./groove { Groove, Length, Slope, slope_rise }

// A distance along the seam, in micrometers.
pub type Distance = Int where 1 <= it <= 1_000_000_000_000

// One plate's bevel, in hundredths of a degree from upright.
pub type Angle = Int where 0 <= it <= 8_000

// The joint as it's drawn, and how far the fitted plates may stray from that.
pub data Joint {
  length: Distance,
  spacing: Distance,     // From one station to the next.
  wavelength: Distance,  // Roughly, from one widest place to the next.
  thickness: Length,
  root_face: Length,
  gap: Length,
  gap_wander: Length,
  bevel: Angle,
  bevel_wander: Angle,
  cap_overlap: Length = 0,  // How far the cap spreads onto each plate.
}
  where root_face <= thickness,
    gap_wander <= gap,
    gap + gap_wander <= 1_000_000,
    bevel_wander <= bevel,
    bevel + bevel_wander <= 8_000

// A place on the seam where the groove is measured and the beads are planned.
pub data Station { position: Int, left_bevel: Angle, right_bevel: Angle, groove: Groove }

pub type Seam {
  pub readonly joint: Joint,
  pub readonly seed: u64,
  pub readonly stations: List<Station>,
}
  claim @stations.size >= 2

  // There's a station at each multiple of the spacing that's short of the end, and one at the end.
  claim every index in 0..@stations.size - 1 {
    @stations[index].position == index * @joint.spacing
      and @stations[index].position < @joint.length
  }
  claim @stations[@stations.size - 1].position == @joint.length
  claim @joint.length <= (@stations.size - 1) * @joint.spacing

  // Each groove is cut in the recipe's plates, at the bevels that its station gives.
  claim every station in @stations {
    station.groove.thickness == @joint.thickness
      and station.groove.root_face == @joint.root_face
      and station.groove.overlap == @joint.cap_overlap
      and station.groove.left_slope == slope_of(station.left_bevel)
      and station.groove.right_slope == slope_of(station.right_bevel)
  }

  claim every station in @stations {
    (station.groove.gap - @joint.gap).abs() <= @joint.gap_wander
      and (station.left_bevel - @joint.bevel).abs() <= @joint.bevel_wander
      and (station.right_bevel - @joint.bevel).abs() <= @joint.bevel_wander
  }

// Returns how far a station is from the one before it.
pub fn Seam.distance_to(self, station: Size) -> Int {
  @stations[station].position - @stations[station - 1].position
}

// One smooth, random curve: a line through a field of noise.
type Wander { noise: perlin.Noise, start: F64, lane: F64 }

fn Wander.new(edit rng: random.Rng, wavelength: Distance) -> Wander {
  // The second octave adds the small ripples of a cut edge to the long waves of a bowed plate.
  grid_spacing = F64(wavelength)
  noise = perlin.Noise { grid_spacing, seed: rng.next(), octaves: 2, gain: 0.2 }

  // The noise is 0 on its grid, so a line from the origin would start every seam at nominal size.
  Wander { noise, start: rng.float() * grid_spacing, lane: rng.float() * grid_spacing }
}

// Returns how far the curve strays at this position, if it may stray by `tolerance` either way.
fn Wander.offset(self, position: Int, tolerance: Length) -> Int {
  sample = @noise.sample(@start + F64(position), @lane)
  (sample * F64(tolerance)).round().to_int(-tolerance, tolerance)
    else panic("noise is between -1 and 1")
}

fn slope_of(bevel: Angle) -> Slope {
  slope = (F64(bevel) / 100.0).to_radians().tan() * F64(slope_rise)
  slope.round().to_int(0, 600_000) else panic("the tangent of 80° is under 6")
}

// Returns a seam with a station at each multiple of the spacing, and one at its end.
pub fn generate(joint: Joint, seed: u64) -> Seam uses nothing {
  claim result.joint == joint and result.seed == seed

  var rng = random.new(seed)
  gap = Wander.new(edit rng, joint.wavelength)
  left = Wander.new(edit rng, joint.wavelength)
  right = Wander.new(edit rng, joint.wavelength)

  stations = List.filled_by(joint.length.ceil_div(joint.spacing) + 1, index => {
    position = min(index * joint.spacing, joint.length)
    left_bevel = joint.bevel + left.offset(position, joint.bevel_wander)
    right_bevel = joint.bevel + right.offset(position, joint.bevel_wander)
    groove = Groove {
      thickness: joint.thickness,
      root_face: joint.root_face,
      gap: joint.gap + gap.offset(position, joint.gap_wander),
      left_slope: slope_of(left_bevel),
      right_slope: slope_of(right_bevel),
      overlap: joint.cap_overlap,
    }

    Station { position, left_bevel, right_bevel, groove }
  })

  Seam { joint, seed, stations }
}
