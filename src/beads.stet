// Divides a layer into beads at one station.
//
// Each bead takes an equal share of the groove's width at every height, so the beads fan out with
// the bevels and all have the same area.
import ./groove { Groove, Height, Span, walls_enclose_area }

// The number of beads side by side in a layer. The limit is the largest groove over the least bead.
pub type Count = Int where 1 <= it <= 10_000_000_000

// One layer at one station.
pub data Fill { bottom: Height, top: Height, count: Count }

// Returns the area of each of a layer's beads.
pub fn Fill.bead_area(self, groove: Groove) -> Int { groove.area_between(@bottom, @top) / @count }

// Returns the part of the groove's width that each of `count` beads covers at this height, from
// left to right.
pub fn lanes(groove: Groove, height: Height, count: Count) -> List<Span> {
  claim result.size == count

  // The beads reach both walls, and each one begins where its neighbor ends.
  claim result[0].left == groove.walls_at(height).left
  claim result[count - 1].right == groove.walls_at(height).right
  claim every index in 1..count { result[index].left == result[index - 1].right }

  // No bead is turned inside out, and no two beads overlap.
  claim every lane in result { lane.left <= lane.right }
  claim every second in 0..count {
    every first in 0..second { result[first].right <= result[second].left }
  }

  // Each bead has an equal share of the width, to within a micrometer.
  claim every lane in result {
    (lane.width() * count - groove.walls_at(height).width()).abs() < count
  }

  walls = groove.walls_at(height)
  List.filled_by(count, index => Span {
    left: edge(walls, index, count),
    right: edge(walls, index + 1, count),
  })
}

// Returns the offset that has `index` of the `count` beads to its left.
fn edge(walls: Span, index: Int, count: Count) -> Int { walls.left + walls.width() * index / count }

// Twice the area inside one bead's outline, as a stack of trapezoids that are each a micrometer
// high. The beads count from 0.
pub spec fn Fill.twice_area_inside(self, groove: Groove, bead: Int) -> Int {
  decreases @top

  if @top <= @bottom or not 0 <= bead < @count { return 0 }

  lower = lanes(groove, groove.just_above(@top - 1), @count)[bead]
  upper = lanes(groove, @top, @count)[bead]
  Fill { ..self, top: @top - 1 }.twice_area_inside(groove, bead)
    + lower.right
    - lower.left
    + upper.right
    - upper.left
}

// The area that's reported for a bead is the area inside its own outline. The two differ by at most
// a strip that's 3 micrometers wide, because the outline is rounded.
pub proof fn outline_encloses_bead_area(groove: Groove, fill: Fill, bead: Int) {
  require fill.bottom < fill.top, 0 <= bead < fill.count

  spec excess = 2 * fill.bead_area(groove) - fill.twice_area_inside(groove, bead)
  claim excess.abs() <= 6 * (fill.top - fill.bottom)

  outline_encloses_share(groove, fill, bead)
  walls_enclose_area(groove, fill.bottom, fill.top)
}

proof fn outline_encloses_share(groove: Groove, fill: Fill, bead: Int) {
  require fill.bottom <= fill.top, 0 <= bead < fill.count
  decreases fill.top

  spec whole = groove.twice_area_inside_walls(fill.bottom, fill.top)
  spec excess = fill.twice_area_inside(groove, bead) * fill.count - whole
  claim excess.abs() <= 2 * (fill.count - 1) * (fill.top - fill.bottom)

  if fill.bottom < fill.top {
    outline_encloses_share(groove, Fill { ..fill, top: fill.top - 1 }, bead)
  }
}

// The limit on a cap's count does what it's for: the part of a bead that's above the surface meets
// the part that's in the groove.
pub proof fn cap_bead_is_one_piece(groove: Groove, count: Count, bead: Int) {
  require count * groove.overlap <= groove.walls_at(groove.thickness).width(), 0 <= bead < count

  spec below = lanes(groove, groove.thickness, count)[bead]
  spec above = lanes(groove, groove.thickness + 1, count)[bead]
  claim above.left <= below.right and below.left <= above.right

  spec mouth = groove.walls_at(groove.thickness)
  spec cap = groove.walls_at(groove.thickness + 1)
  prove cap.left == mouth.left - groove.overlap and cap.right == mouth.right + groove.overlap
  shares_meet(mouth.width(), groove.overlap, count, bead)
}

proof fn shares_meet(width: Int, overlap: Int, count: Int, bead: Int) {
  require overlap >= 0, count * overlap <= width, 0 <= bead < count

  spec wider = width + 2 * overlap
  claim wider * bead / count - overlap <= width * (bead + 1) / count
  claim width * bead / count <= wider * (bead + 1) / count - overlap
}
