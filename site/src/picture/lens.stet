// Which part of the stage the window shows.
import shading { Camera2d, Vec2, vec2 }
import ../life/stage

const most_zoom: F32 = 4

// `corner` is the top left of what's shown, as a share of the widest view.
pub type Lens { zoom: F32 = 1, corner: Vec2 = Vec2.zero() }

pub fn Lens.new() -> Lens { Lens {} }

// The widest view has the whole stage in it. Most of a tall window's spare room goes above that.
pub fn widest_view(window: Vec2) -> Camera2d {
  size = window * max(stage.size.x / window.x, stage.size.y / window.y)
  Camera2d { top_left: (stage.size - size) * vec2(0.5, 0.65), size }
}

pub fn Lens.view(self, window: Vec2) -> Camera2d {
  widest = widest_view(window)
  Camera2d { top_left: widest.top_left + @corner * widest.size, size: widest.size / @zoom }
}

// The place on the stage that's drawn at this pixel.
pub fn Lens.place_at(self, pixel: Vec2, window: Vec2) -> Vec2 {
  view = @view(window)
  view.top_left + pixel / window * view.size
}

// Magnifies by `scale`, and brings what was at one pixel to another, as far as the edges allow.
pub fn Lens.follow(edit self, from: Vec2, to: Vec2, scale: F32, window: Vec2) {
  held = @corner + from / window / @zoom
  @zoom = (@zoom * scale).clamp(1, most_zoom)
  @corner = (held - to / window / @zoom).map(share => share.clamp(0, 1 - 1 / @zoom))
}
