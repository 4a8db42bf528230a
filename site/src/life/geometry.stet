// Plain geometry. Each line here runs from one place to another, and stops at both.
import shading { Vec2, saturate }

pub fn distance_to_line(place: Vec2, from: Vec2, to: Vec2) -> F32 {
  along = saturate((place - from).dot(to - from) / max((to - from).length_squared(), 0.001))
  (place - from.mix(to, along)).length()
}

pub fn crosses(from: Vec2, to: Vec2, near: Vec2, far: Vec2) -> Bool {
  separates(from, to, near, far) and separates(near, far, from, to)
}

// Whether `a` and `b` are on different sides of the line through `from` and `to`.
fn separates(from: Vec2, to: Vec2, a: Vec2, b: Vec2) -> Bool {
  ((to - from).cross(a - from) > 0) != ((to - from).cross(b - from) > 0)
}
