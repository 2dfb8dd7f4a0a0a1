// The morning's light, which everything is colored by.
import shading { Camera2d, Rgb, Vec2, Vec3, exp, random, rgb, smoothstep, vec2, vec3 }

pub const sunshine: Rgb = rgb(1.0, 0.66, 0.28)
pub const skylight: Rgb = rgb(0.42, 0.62, 0.66)

// `view` is the part of the scene that the window shows, and `pixel` is the width of one of its
// pixels, in millimeters.
pub data Light { time: F32, view: Camera2d, pixel: F32, sun: Vec2 }

pub fn Light.new(time: F32, view: Camera2d, pixel: F32) -> Light {
  Light { time, view, pixel, sun: view.top_left + view.size * vec2(0.92, 0.1) }
}

pub fn Light.uv_of(self, at: Vec2) -> Vec2 { (at - @view.top_left) / @view.size }

pub fn Light.sunward(self, at: Vec2) -> Vec2 { (@sun - at).normalize_or_zero() }

// How nearly the sun is behind this place, from 0 to 1.
pub fn Light.glare(self, at: Vec2) -> F32 { exp((at - @sun).length() / -190) }

// How much of a pixel a shape covers, given how far outside the shape it is.
pub fn Light.coverage(self, outside: F32) -> F32 {
  smoothstep(@pixel * 0.8, @pixel * -0.8, outside)
}

// Three numbers from 0 to 1, which are always the same for the same seed.
pub fn dice(seed: Int) -> Vec3 {
  vec3(random(seed *% 3), random(seed *% 3 +% 1), random(seed *% 3 +% 2))
}
