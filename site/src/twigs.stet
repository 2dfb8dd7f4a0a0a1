// Twigs and wires, which are all that a web can be anchored to.
import shading { Vec2, mix }
import ./geometry

// A twig's joints are this far apart, and any of them can be an anchor.
pub const joint_spacing: F32 = 3

pub type Material = wood | wire

// `girth` is the radius at the first joint.
pub data Twig { material: Material, joints: List<Vec2>, girth: F32 }

// Wood follows the stroke that drew it, and the longer it is, the stouter. Wire is pulled straight.
// A stroke that's hardly more than a dot draws nothing.
pub fn Twig.drawn(material: Material, stroke: [Vec2]) -> Twig? {
  ends = [try stroke.first(), try stroke.last()]
  joints = match material {
    :wood => geometry.smooth(geometry.resample(stroke, joint_spacing), 3)
    :wire => geometry.resample(ends, joint_spacing)
  }

  Twig.jointed(material, joints)
}

pub fn Twig.jointed(material: Material, take joints: List<Vec2>) -> Twig? {
  if joints.size < 5 { return none }
  girth: F32 = if material == :wire { 1.1 } else { min(1.5 + F32(joints.size) * 0.03, 7) }
  Twig { material, joints, girth }
}

pub fn Twig.radius_at(self, joint: Int) -> F32 {
  if @material == :wire { return @girth }
  mix(@girth, 0.9, F32(joint) / F32(@joints.size))
}
