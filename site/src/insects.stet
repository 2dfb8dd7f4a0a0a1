// Visitors to the web. A fly sticks if it meets the spiral, and the spider eats it and cuts the
// husk out. A bumblebee blunders straight through. Either way, there's a hole to mend.
import shading { Camera2d, Vec2, direction, noise, random, sin, vec2 }
import ./camera
import ./design { to_millimeters }
import ./geometry { bearing, distance }
import ./litter { Litter }
import ./orb { Orb }

const meal_seconds: F32 = 3.5
const escape_seconds: F32 = 20

pub table Species | speed: F32 {
  fly             | 85
  bee             | 62
}

// `bitten` is how much of it she has eaten, from 0 to 1.
pub type Fate = nearing(Vec2) | stuck(knot: Size, seconds: F32, bitten: F32) | leaving | eaten

pub data Insect { species: Species, at: Vec2, heading: F32, fate: Fate }

// The nth visitor comes in from one side, making for somewhere in the web.
pub fn Insect.arriving(n: Int, orb: Orb, view: Camera2d) -> Insect {
  design = orb.weaver.design
  spoke = design.spokes[n * 12 % design.spokes.size]
  radius = to_millimeters(spoke.length) * (0.35 + random(n) * 0.4)
  goal = design.hub + direction(spoke.angle) * radius
  aside = (view.size.x / 2 + 15) * (if n % 2 == 0 { -1 } else { 1 })
  at = vec2(camera.middle(view).x + aside, random(n + 50) * 160 - 80)
  Insect {
    species: if n % 3 == 0 { :bee } else { :fly },
    at,
    heading: bearing(goal - at),
    fate: :nearing(goal),
  }
}

pub fn Insect.is_gone(self, view: Camera2d) -> Bool {
  // Her hunt only ends when the fly is cut out, so a fly must never vanish from the web.
  claim if @fate is :stuck(..) { not result }

  @fate is :eaten or (@fate is :leaving and distance(@at, camera.middle(view)) > view.size.length())
}

// Frees it from a web that has been taken down.
pub fn Insect.release(edit self) { @fate = :leaving }

// It leaves a web that's still up. Only a fly that was stuck counts as missed.
pub fn Insect.escape(edit self, edit orb: Orb) {
  if @fate is :stuck(..) { orb.count_miss() }
  @release()
}

pub fn Insect.fly(edit self, seconds: F32, time: F32) {
  if @fate is :stuck(..) { return }
  whim = noise(vec2(time * 1.7, @species.speed)) - 0.5
  if @fate is :nearing(goal) {
    @heading = bearing(goal - @at) + whim * min(distance(@at, goal) / 25, 2.6)
  } else {
    @heading += whim * seconds * 3
  }

  @at += direction(@heading) * (@species.speed * seconds)
}

pub fn Insect.meet(edit self, edit orb: Orb, edit litter: Litter, seconds: F32) {
  match @fate {
    :nearing(goal) if distance(@at, goal) < 2 => @strike(edit orb, edit litter)
    :stuck(knot, _, _) if not orb.web.holds(knot) => @escape(edit orb)
    :stuck(knot, held, _) if held > escape_seconds and not orb.is_hunting(knot) => @escape(edit orb)
    :stuck(knot, _, bitten) if bitten >= 1 => {
      (@at, @fate) = (orb.sway.at(knot), :eaten)
      orb.count_catch()
      litter.add(orb.tear(@at, 5))
    }
    :stuck(knot, held, bitten) => {
      if held > 1.5 { orb.hunt(knot) }
      progress = if orb.is_hunting(knot) and orb.spider.has_arrived() {
        seconds / meal_seconds
      } else {
        0
      }

      @at = orb.sway.at(knot)
      @fate = :stuck(knot, held + seconds, bitten + progress)
      @struggle(edit orb, held, 1 - bitten)
    }
    else => {}
  }
}

// The wider the spiral is spaced, the more flies slip through it.
fn Insect.strike(edit self, edit orb: Orb, edit litter: Litter) {
  @fate = :leaving
  if @species == :bee {
    litter.add(orb.tear(@at, 12))
  } else {
    strand = orb.web.strands.first_where(
      strand => strand.kind == :spiral and distance(orb.sway.at(strand.to), @at) < 5
    ) else return orb.count_miss()
    @fate = :stuck(strand.to, 0, 0)
  }

  orb.nudge(@at, 35, direction(@heading) * 160)
}

// It thrashes in fits and starts.
fn Insect.struggle(edit self, edit orb: Orb, seconds_held: F32, strength: F32) {
  if sin(seconds_held * 4) < -0.2 { return }
  @heading += sin(seconds_held * 31) * 0.2 * strength
  orb.nudge(@at, 14, direction(seconds_held * 27) * (34 * strength))
}
