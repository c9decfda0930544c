// Divides a layer into beads at one station.
//
// Each bead takes an equal share of the groove's width at every height, so the beads fan out with
// the bevels and all have the same area.
import ./groove { Groove, Height, Span }

// The number of beads side by side in a layer. The limit is the largest groove over the least bead.
pub type Count = Int where 1 <= it <= 10_000_000_000

// One layer at one station.
pub data Fill { bottom: Height, top: Height, count: Count }

// Returns the area of each of a layer's beads.
pub fn Fill.bead_area(self, groove: Groove) -> Int { groove.area_between(@bottom, @top) / @count }

// Returns the part of the groove's width that each of `count` beads covers at this height, from
// left to right.
pub fn lanes(groove: Groove, height: Height, count: Count) -> List<Span> {
  claim result.size == count

  // The beads reach both walls, and each one begins where its neighbor ends.
  claim result[0].left == groove.walls_at(height).left
  claim result[count - 1].right == groove.walls_at(height).right
  claim every index in 1..count { result[index].left == result[index - 1].right }

  // No bead is turned inside out, and no two beads overlap.
  claim every lane in result { lane.left <= lane.right }
  claim every second in 0..count {
    every first in 0..second { result[first].right <= result[second].left }
  }

  // Each bead has an equal share of the width, to within a micrometer.
  claim every lane in result {
    (lane.width() * count - groove.walls_at(height).width()).abs() < count
  }

  walls = groove.walls_at(height)
  List.filled_by(count, index => Span {
    left: edge(walls, index, count),
    right: edge(walls, index + 1, count),
  })
}

// Returns the offset that has `index` of the `count` beads to its left.
fn edge(walls: Span, index: Int, count: Count) -> Int { walls.left + walls.width() * index / count }
