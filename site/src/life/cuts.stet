// Where a swipe has torn grips. For a while, the ants can't mend a bridge there.
import shading { Vec2 }
import ../rules/support { Grip }
import ../rules/timing { steps_a_second }
import ./falling { Tear }
import ./geometry { distance_to_line }

pub const finger_radius: F32 = 1.8

// Each tear keeps its swipe open for this long, and for this far around it.
const open_steps = 3 * steps_a_second
const open_radius: F32 = 8

// The places that a pressed pointer has been to. Each press has its own `id`.
pub data Swipe { id: Int, path: List<Vec2> }

data Opening { tear: Tear, steps_left: Int = open_steps }

// A pointer moves in many small strokes, and tears a grip a little before it gets there. So a cut
// has the whole of its swipe, from before its tears and after them.
data Cut { swipe: Swipe, openings: List<Opening> }

pub type Cuts { open: List<Cut> = [] }

pub Cuts is Equal

pub fn Cuts.new() -> Cuts { Cuts {} }

// The swipe has gone one stroke further, and made these tears.
pub fn Cuts.follow(edit self, swipe: Swipe, tears: [Tear]) {
  openings = tears.map(tear => Opening { tear })
  if @open.find_where(cut => cut.swipe.id == swipe.id) is some(k) {
    @open[k].swipe = swipe
    @open[k].openings.append(openings)
  } else if not tears.is_empty() {
    @open.push(Cut { swipe, openings })
  }
}

pub fn Cuts.step(edit self) {
  for edit cut in @open {
    for edit opening in cut.openings { opening.steps_left -= 1 }
    cut.openings.retain(opening => opening.steps_left > 0)
  }

  @open.retain(cut => not cut.openings.is_empty())
}

pub fn Cuts.have_torn(self, grip: Grip) -> Bool {
  @open.any(cut => cut.openings.any(opening => have_same_ends(opening.tear.grip, grip)))
}

fn have_same_ends(a: Grip, b: Grip) -> Bool {
  a == b or (a.hold == :ant(b.ant) and b.hold == :ant(a.ant))
}

// Whether the line between these places passes near an open tear, and its swipe would have hit it.
pub fn Cuts.lie_between(self, near: Vec2, far: Vec2) -> Bool {
  @open.any(
    cut => cut.openings.any(opening => opening.reaches(near, far)) and cut.swipe.hits(near, far)
  )
}

fn Opening.reaches(self, near: Vec2, far: Vec2) -> Bool {
  [@tear.near, @tear.far].any(end => distance_to_line(end, near, far) <= open_radius)
    or [near, far].any(end => distance_to_line(end, @tear.near, @tear.far) <= open_radius)
}

fn Swipe.hits(self, near: Vec2, far: Vec2) -> Bool {
  for k in 1..@path.size {
    if falling.hits(@path[k - 1], @path[k], finger_radius, near, far) { return true }
  }

  false
}

// ## What's seen of them

const mark_spacing: F32 = 0.4

// `strength` is 1 at a fresh tear, and 0 where and when the cut ends.
pub data Mark { at: Vec2, strength: F32 }

// Evenly spaced points along the open parts of each swipe.
pub fn Cuts.marks(self) -> List<Mark> {
  @open.flat_map(cut => cut.swipe.even_points().filter_map(at => {
    strength = try cut.openings.map(opening => opening.strength_at(at)).max()
    if strength > 0 { Mark { at, strength } } else { none }
  }))
}

fn Opening.strength_at(self, place: Vec2) -> F32 {
  nearness = 1 - (distance_to_line(place, @tear.near, @tear.far) / open_radius).powi(2)
  nearness * F32(@steps_left) / open_steps
}

fn Swipe.even_points(self) -> List<Vec2> {
  var points: List<Vec2> = [@path[0]], next = mark_spacing
  for k in 1..@path.size {
    length = (@path[k] - @path[k - 1]).length()
    while next < length {
      points.push(@path[k - 1].mix(@path[k], next / length))
      next += mark_spacing
    }

    next -= length
  }

  points
}
