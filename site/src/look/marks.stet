// The dashed line that shows a gap, while it's being drawn and until it can be spanned.
import math { tau }
import shading { Vec2, direction, rgb }
import ../geometry
import ../world { World }
import ./threads { Filament }

pub fn of_gap(world: World) -> List<Filament> {
  if world.pointer.stroke is some(stroke) and stroke.tool == :gap { return dashes(stroke.path) }
  if world.orb is not none { return [] }
  gap = world.gap else return []
  dashes(List.filled_by(49, k => gap.center + direction(F32(k) / 48 * tau) * min(gap.radius, 60)))
}

fn dashes(path: [Vec2]) -> List<Filament> {
  points = geometry.resample(path, 4)
  List.filled_by(points.size / 2, k => Filament {
    from: points[k * 2],
    to: points[k * 2 + 1],
    width: 0.9,
    color: rgb(2, 1.4, 0.4),
  })
}
