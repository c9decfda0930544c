// Audits the tool's output for joints at the edges of what it allows.
import server/scenarios
import ./main { run_audited, with_tool }
import ./recipes { Recipe }

const narrow_gap = Recipe {
  thickness: 60.0,
  gap: 8.0,
  gap_wander: 3.0,
  bevel: 1.5,
  bevel_wander: 1.0,
}

const thin_plate = Recipe { thickness: 6.0, gap: 3.0, gap_wander: 1.5, bevel: 30.0 }

test "joints of unusual shapes have plans that keep the rules" with scenarios {
  recipe = each(
    narrow_gap,
    thin_plate,

    // Square grooves, by having no bevel and by having a root face as thick as the plate.
    Recipe { thickness: 12.0, gap: 9.0, gap_wander: 4.0, bevel: 0.0, bevel_wander: 0.0 },
    Recipe { thickness: 12.0, root_face: 12.0, gap: 9.0, gap_wander: 4.0 },

    // A closed root, with and without a root face, and one whose gap can all but close.
    Recipe { gap: 0.0, gap_wander: 0.0, bevel: 40.0, max_layer: 9.0 },
    Recipe { gap: 0.0, gap_wander: 0.0, root_face: 0.0, bevel: 40.0 },
    Recipe { gap: 2.001, gap_wander: 2.001, bevel: 35.0 },

    // The flattest bevels, and a gap that's wider than the plate is thick.
    Recipe { thickness: 8.0, bevel: 75.0 },
    Recipe { thickness: 8.0, gap: 40.0, gap_wander: 15.0 },

    // A cap that's level with the plate, and one that takes several layers.
    Recipe { cap_height: 0.0, max_reinforcement: 0.0 },
    Recipe { cap_height: 9.0, max_reinforcement: 9.5 },

    // An overlap where the root face ends at the surface, so that the walls bend twice there.
    Recipe { thickness: 12.0, root_face: 12.0, gap: 9.0, gap_wander: 4.0, cap_overlap: 1.0 },

    // A single pass, and a seam that ends between two multiples of the spacing.
    Recipe { thickness: 2.0, gap: 5.0, gap_wander: 0.5, length: 130.5 },
  )

  with_tool(() => { expect run_audited(recipe).exit_code == 0 })
}

test "the audit meets breakpoints of both kinds" with scenarios {
  with_tool(() => {
    expect run_audited(narrow_gap).stdout.contains(" flush\n")
    expect run_audited(thin_plate).stdout.contains(" step\n")
  })
}

test "a groove is filled even if its lower layers have to be off the middle area" with scenarios {
  // Four layers of 3.125 mm would do, each with two beads of 12.5 mm². But three layers of
  // mid-sized beads leave 3.5 mm, which is too much for two beads and too little for three.
  recipe = Recipe {
    thickness: 11.0,
    gap: 8.0,
    gap_wander: 0.0,
    bevel: 0.0,
    bevel_wander: 0.0,
    min_area: 11.0,
    max_area: 13.0,
    min_layer: 2.0,
    max_layer: 3.5,
    max_reinforcement: 2.5,
  }

  with_tool(() => { expect run_audited(recipe).exit_code == 0 })
}

test "the largest joint that's allowed keeps the rules" with scenarios {
  recipe = Recipe {
    length: 1_000_000_000.0,
    spacing: 500_000_000.0,
    wavelength: 1_000_000_000.0,
    thickness: 1_000.0,
    root_face: 0.0,
    gap: 1_000.0,
    gap_wander: 0.0,
    bevel: 80.0,
    bevel_wander: 0.0,
    min_area: 90_000.0,
    max_area: 100_000.0,
    layer: 1_000.0,
    min_layer: 0.001,
    max_layer: 1_000.0,
    cap_height: 1_000.0,
    max_reinforcement: 1_000.0,
    max_width: each(none, 1_000.0),
  }

  with_tool(() => { expect run_audited(recipe).exit_code == 0 })
}
