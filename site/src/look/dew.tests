import ../geometry { distance }
import ../helpers { finished_orb, run_orb }

test "dew beads every strand of every repair, old and new, and nothing else" {
  var orb = finished_orb()
  expect on_repairs(orb, 500).is_empty()

  holes = [vec2(-45, 30), vec2(45, 30)]
  for hole in holes {
    _ = orb.tear(hole, 12)
    run_orb(edit orb, 10)
  }

  beads = on_repairs(orb, 500)
  for strand in orb.web.strands.filter(strand => strand.is_repair()) {
    expect beads.any(bead => bead.radius > 0 and orb.sway.distance_to(strand, bead.at) < 2)
  }

  for k, hole in holes {
    expect beads.count(bead => distance(bead.at, hole) < 40)
      == beads.count(bead => bead.tint == tints[k + 1])
      > 10
  }
}
