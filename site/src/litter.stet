// What a tear throws off: wisps of silk that drift away, and the drops that were hanging on them.
// Neither is part of the web any more.
import shading { Vec2, direction, noise, random, vec2 }

const lifetime: F32 = 2.2

// `life` runs down from 1 to 0.
pub data Wisp { from: Vec2, to: Vec2, life: F32 = 1 }
pub data Drop { at: Vec2, velocity: Vec2, radius: F32, life: F32 = 1 }

pub data Litter { wisps: List<Wisp> = [], drops: List<Drop> = [] }

pub fn Litter.add(edit self, wisps: [Wisp]) {
  for wisp in wisps {
    @wisps.push(wisp)
    roll = random(@wisps.size)
    if @wisps.size % 3 == 0 {
      velocity = direction(roll * 40) * 45 - vec2(0, 25)
      @drops.push(Drop { at: wisp.from.mix(wisp.to, roll), velocity, radius: 0.4 + roll * 0.6 })
    }
  }
}

pub fn Litter.step(edit self, seconds: F32) {
  for edit wisp in @wisps {
    // Torn silk curls up as it floats off.
    curl = (wisp.to - wisp.from) * 0.4
    wisp.from += (draft(wisp.from) * (1.2 - wisp.life) + curl) * seconds
    wisp.to += (draft(wisp.to) * (1.2 - wisp.life) - curl) * seconds
    wisp.life -= seconds / lifetime
  }

  for edit drop in @drops {
    drop.velocity.y += 380 * seconds
    drop.at += drop.velocity * seconds
    drop.life -= seconds / lifetime
  }

  @wisps.retain(wisp => wisp.life > 0)
  @drops.retain(drop => drop.life > 0)
}

fn draft(at: Vec2) -> Vec2 { vec2(-28, 10) + direction(noise(at * 0.03) * 9) * 30 }
