// A small comb's shape. It hangs straight down from its twig, until the ground stops it.
import shading { Vec2, random, tanh, vec2 }
import ../rules/colony { small_comb_grubs }
import ./stage

pub const stalk_radius: F32 = 0.3

// Its stalk ends on an oval of this size, which is just inside its outline.
const radii: Vec2 = vec2(5.2, 3.8)

// While it hangs free, its stalk is this long, and its center is this far from the stalk's top.
const free_stalk_length: F32 = 3.6
const free_drop: Vec2 = vec2(0, free_stalk_length + radii.y)

pub const cell_width: F32 = 1.1

// Where each cell is, from the center. The last ones are by the stalk, and are emptied first.
pub const cells: List<Vec2> = lay_out_cells()

fn lay_out_cells() -> List<Vec2> {
  var grid = List<Vec2>()
  for row in -6..=6 {
    for k in -7..=7 {
      grid.push(vec2(F32(k) + F32(row.floor_mod(2)) / 2, F32(row) * 0.866) * cell_width)
    }
  }

  oval = grid.sorted_by(cell => (cell * vec2(0.8, 1) - vec2(0.1, 0.2)).length())[..small_comb_grubs]
  raggedness = List.filled_by(oval.size, k => random(k) * 2.5)
  List
    .filled_by(oval.size, k => k)
    .sorted_by(k => raggedness[k] - (oval[k] + free_drop).length())
    .map(k => oval[k])
}

// The y of its center when it rests on the ground.
const resting_y: F32 =
  stage.ground_y - (cells.map(cell => cell.y).max() else panic("it has cells")) - cell_width * 0.65

// To keep its stalk in view, it slides aside: at first this many times as fast as its twig comes
// down, and in all by this much at most.
const slipperiness: F32 = 3
const longest_slide: F32 = 10.5

// Where a comb's parts are on the stage. Its stalk points at `center`, which its cells lie around.
pub data CombShape { stalk_top: Vec2, stalk_end: Vec2, center: Vec2 }

// On the ground it slides to the left if `side` is -1, and to the right if that's 1.
pub fn CombShape.new(stalk_top: Vec2, side: F32) -> CombShape {
  center = center_under(stalk_top, side)
  stalk_end = center + ((stalk_top - center) / radii).normalize_or_zero() * radii
  CombShape { stalk_top, stalk_end, center }
}

fn center_under(stalk_top: Vec2, side: F32) -> Vec2 {
  free = stalk_top + free_drop
  if free.y <= resting_y { return free }
  slide = longest_slide * tanh((free.y - resting_y) * slipperiness / longest_slide)
  vec2(free.x + side * slide, resting_y)
}
