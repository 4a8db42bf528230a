// The wasps' paper combs: the big one, which hangs from the bough where the trail begins, and the
// small ones on the twigs.
import shading {
  Quad, Rgb, Rgba, Vec2, abs, direction, modulo, noise, random, rgb, smoothstep, vec2,
}
import ../life/column { Column }
import ../life/comb_shape
import ../life/stage
import ../life/tangle { Tangle }
import ./beads { Bead }
import ./food { freshness, ivory }
import ./light { Light, bulge }

const center: Vec2 = stage.big_comb + vec2(0, 5.9)
const radii: Vec2 = vec2(8.3, 6.4)
const cell_width: F32 = 2.2
const paper_color: Rgb = rgb(0.62, 0.45, 0.22)

pub fn quad() -> Quad { Quad.square(center, radii.x + cell_width) }

// The offset from the middle of the nearest cell. The middles lie on two staggered grids.
fn within_cell(at: Vec2) -> Vec2 {
  first = vec2(modulo(at.x, 1) - 0.5, modulo(at.y, 1.732) - 0.866)
  second = vec2(modulo(at.x + 0.5, 1) - 0.5, modulo(at.y + 0.866, 1.732) - 0.866)
  if first.length_squared() < second.length_squared() { first } else { second }
}

pub fn color_at(at: Vec2, light: Light) -> Rgba? {
  // The comb bulges toward the viewer, and its cells aren't quite regular.
  from_center = (at - center).rotate(direction(0.25))
  on_comb = from_center * (0.95 + from_center.length_squared() * 0.0015) + noise(at * 0.6) * 0.35
  offset = within_cell(on_comb / cell_width)
  cell = (on_comb - offset * cell_width) / radii
  if cell.length() > 1 { return none }

  // Some cells have been emptied, and the grubs in the others are of different ages.
  grub_radius = smoothstep(0.15, 0.4, noise(cell * 9 + 20)) * 0.33
  cell_color(offset, cell, grub_radius, cell_width, at, light).opaque()
}

// In cell widths, from a place that's this far from the middle of a cell. It's negative outside.
fn distance_to_wall(offset: Vec2) -> F32 {
  0.5 - max(abs(offset.x), offset.abs().dot(vec2(0.5, 0.866)))
}

// `cell` is where the cell is, in radii from the middle of its comb.
fn cell_color(
  offset: Vec2,
  cell: Vec2,
  grub_radius: F32,
  width: F32,
  at: Vec2,
  light: Light,
) -> Rgb {
  to_wall = distance_to_wall(offset)
  paper = light.matte(paper_color * (0.7 + noise(at * vec2(1, 4)) * 0.5), bulge(cell * 0.6), at)
  hollow =
    paper * (0.16 + smoothstep(-0.1, 0.5, offset.y) * 0.3 + smoothstep(0.1, 0.05, to_wall) * 0.7)
  if grub_radius == 0 { return hollow }

  normal = bulge(offset / grub_radius)
  grub = light.matte(ivory * 0.7, normal, at) + light.gloss(normal, at) * 0.4
  hollow.mix(grub, light.coverage((offset.length() - grub_radius) * width))
}

// ## Small combs

// One cell of a small comb, which is empty if its `grub_radius` is 0.
pub data Cell { center: Vec2, turn: Vec2, width: F32, on_comb: Vec2, grub_radius: F32 }

pub fn small_cells(column: Column, tangle: Tangle) -> List<Cell> {
  hanging = column.small_combs.flat_map(comb => {
    cells_of(comb.shape(tangle).center, vec2(1, 0), 1, column.colony.stocks[comb.stock].left)
  })

  column.husks.flat_map(husk => cells_of(husk.at, husk.heading, freshness(husk), 0)) + hanging
}

fn cells_of(middle: Vec2, turn: Vec2, scale: F32, grubs: Size) -> List<Cell> {
  List.filled_by(comb_shape.cells.size, k => Cell {
    center: middle + comb_shape.cells[k].rotate(turn) * scale,
    turn,
    width: comb_shape.cell_width * scale,
    on_comb: comb_shape.cells[k] / (comb_shape.cell_width * 4),
    grub_radius: if k < grubs { 0.3 + random(k) * 0.07 } else { 0 },
  })
}

pub fn Cell.quad(self, light: Light) -> Quad { Quad.square(@center, @width * 0.7 + light.pixel) }

// Neighbors overlap a little, so that no light shows between them.
pub fn Cell.color_at(self, at: Vec2, light: Light) -> Rgba? {
  offset = (at - @center).rotate(@turn * vec2(1, -1)) / @width
  coverage = light.coverage((-distance_to_wall(offset) - 0.04) * @width - light.pixel * 0.3)
  if coverage == 0 { return none }

  // Empty cells are darker all over, which shows even where a cell is only a few pixels wide.
  shade: F32 = if @grub_radius == 0 { 0.55 } else { 1 }
  (cell_color(offset, @on_comb, @grub_radius, @width, at, light) * shade).with_alpha(coverage)
}

// Each runs on behind its comb's top cells.
pub fn stalks(column: Column, tangle: Tangle) -> List<Bead> {
  column.small_combs.map(comb => comb.shape(tangle)).map(shape => Bead {
    from: shape.stalk_top,
    to: shape.stalk_top.mix(shape.stalk_end, 1.2),
    radius: comb_shape.stalk_radius,
    color: paper_color * 0.7,
    is_limb: true,
  })
}
