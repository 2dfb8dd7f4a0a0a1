import ./helpers { finished_orb, square_design }
import ./orb { Flies }

// Lets an insect fly at a place below the hub, and returns what has become of it.
fn visit(edit orb: Orb, species: Species, seconds: Int) -> Insect {
  var insect = Insect { species, at: vec2(-30, 40), heading: 0, fate: :nearing(vec2(10, 40)) }
  var litter = Litter {}
  for _ in 0..seconds * 60 {
    orb.step(1.0 / 60.0, 0)
    insect.fly(1.0 / 60.0, 0)
    insect.meet(edit orb, edit litter, 1.0 / 60.0)
  }

  insect
}

test "a fly is caught and cut out, and its hole is mended" {
  var orb = finished_orb()
  expect visit(edit orb, :fly, 14).fate is :eaten
  expect orb.errand is :resting and orb.web.strands.any(strand => strand.repair == 1)
  expect orb.flies == Flies { caught: 1, missed: 0 }
}

test "a fly gives her no silk" {
  var orb = finished_orb()
  reserve = orb.web.reserve
  expect visit(edit orb, :fly, 14).fate is :eaten
  patch = orb.web.strands.filter(strand => strand.is_repair()).sum(strand => strand.length)
  expect orb.web.reserve == reserve - patch and orb.web.supply == 160_000
}

test "a bee goes through, and leaves a larger hole than a fly" {
  var hit_by_fly = finished_orb(), hit_by_bee = finished_orb()
  _ = visit(edit hit_by_fly, :fly, 14)
  expect visit(edit hit_by_bee, :bee, 2).fate is :leaving
  expect hit_by_bee.web.torn > hit_by_fly.web.torn
  expect hit_by_bee.flies == Flies {}
}

test "a fly passes where there's no sticky silk" {
  var orb = Orb(square_design(), 160_000, Vec2.zero())
  expect visit(edit orb, :fly, 1).fate is :leaving
  expect orb.flies == Flies { caught: 0, missed: 1 }
}

test "tearing the silk around a fly sets it free" {
  var orb = finished_orb(), litter = Litter {}
  var fly = visit(edit orb, :fly, 1)
  expect fly.fate is :stuck(..) and orb.flies == Flies {}
  _ = orb.tear(fly.at, 10)
  fly.meet(edit orb, edit litter, 1.0 / 60.0)
  expect fly.fate is :leaving
  fly.meet(edit orb, edit litter, 1.0 / 60.0)
  expect orb.flies == Flies { caught: 0, missed: 1 }
}

test "a fly that she's too busy for struggles free, and is missed" {
  var orb = finished_orb(), litter = Litter {}
  var fly = visit(edit orb, :fly, 1)
  _ = orb.tear(vec2(-50, -50), 10)
  for _ in 0..25 { fly.meet(edit orb, edit litter, 1) }
  expect fly.fate is :leaving and orb.flies == Flies { caught: 0, missed: 1 }
}
