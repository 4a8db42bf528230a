// Draws the world, from far to near.
import browser
import gpu { Buffer }
import graphics { Frame, RenderPass }
import shading { Rgb, Vec2, black, exp, rgb, transparent, vec2 }
import ../life/world { World }
import ./ants
import ./beads { Bead }
import ./comb
import ./floor
import ./food
import ./forest
import ./leaves { Leaf }
import ./lens { Lens }
import ./light { Light }
import ./sparks { Spark }
import ./wood { Wood }

pub fn draw(canvas: HTMLCanvasElement, world: World, lens: Lens) {
  var frame = Frame.new(canvas)
  window = vec2(F32(frame.width), F32(frame.height))
  light = Light(window, lens, world.seconds(), world.weather.rain)

  // The far forest is blurred anyway, so a ninth of the pixels will do for it.
  far = frame.render_to_texture(
    frame.width.ceil_div(3),
    frame.height.ceil_div(3),
    transparent,
    (edit pass) => draw_far_forest(edit pass, light),
  )
  scene = frame.render_to_texture(frame.width, frame.height, transparent, (edit pass) => {
    pass.camera = light.view
    pass.fill(pixel => pixel.sample(far, pixel.uv).rgb())
    draw_setting(edit pass, light)
    draw_sparks(edit pass, sparks.motes(light) + sparks.fireflies(light))
    draw_tangle(edit pass, world, light)
    draw_small_combs(edit pass, world, light)
    draw_heap(edit pass, world, light)
    draw_sparks(edit pass, sparks.cut_marks(world.column.cuts))
    draw_beads(edit pass, ants.beads_of(world.column, world.tangle, light.time), light)
    draw_beads(edit pass, world.column.spills.map(food.spilled_grub), light)
    draw_sparks(edit pass, sparks.rain(world.weather, light))
  })

  frame.render_to_screen(
    black,
    (edit pass) => pass.fill(pixel => develop(pixel.sample(scene, pixel.uv).rgb(), pixel.uv)),
  )
}

// Darkens the corners, and lets bright colors fade gently to white, as film does.
fn develop(color: Rgb, uv: Vec2) -> Rgb {
  exposure = 1.75 - (uv - vec2(0.5, 0.45)).length_squared() * 1.3
  color.map(amount => max(1 - exp(-amount * exposure), 0).pow(1.25))
}

fn draw_far_forest(edit pass: RenderPass, light: Light) {
  pass.camera = light.view
  pass.fill(pixel => forest.backdrop(pixel.position_2d(), light))
  pass.draw_quads(
    Buffer.of(forest.glints(light)),
    :add,
    glint => glint.quad(),
    (pixel, glint) => glint.color_at(pixel.position_2d(), light),
  )
  draw_leaves(edit pass, forest.far_foliage(light), light)
  pass.fill_with_alpha(:add, pixel => {
    at = pixel.position_2d()
    beam = light.beams(at) * 0.27 * exp((at - light.sun_at).length() / -42)
    (light.sun * rgb(0.7, 1, 0.6)).with_alpha(beam)
  })
}

fn draw_setting(edit pass: RenderPass, light: Light) {
  pass.draw_quads(
    Buffer.of([floor.soil_quad(light)]),
    :alpha,
    quad => quad,
    (pixel, _) => floor.soil(pixel.position_2d(), light),
  )
  draw_leaves(edit pass, floor.litter(), light)
  pass.draw_quads(
    Buffer.of([floor.stump_quad()]),
    :alpha,
    quad => quad,
    (pixel, _) => floor.stump(pixel.position_2d(), light),
  )
  draw_leaves(edit pass, floor.near_ferns(light.time), light)
  pass.draw_quads(
    Buffer.of([comb.quad()]),
    :alpha,
    quad => quad,
    (pixel, _) => comb.color_at(pixel.position_2d(), light),
  )
}

fn draw_small_combs(edit pass: RenderPass, world: World, light: Light) {
  draw_beads(edit pass, comb.stalks(world.column, world.tangle), light)
  pass.draw_quads(
    Buffer.of(comb.small_cells(world.column, world.tangle)),
    :alpha,
    cell => cell.quad(light),
    (pixel, cell) => cell.color_at(pixel.position_2d(), light),
  )
}

fn draw_heap(edit pass: RenderPass, world: World, light: Light) {
  (grubs, twin_grubs) = (world.column.colony.heap, world.tally().twin_heap)
  pass.draw_quads(
    Buffer.of([food.heap_size(F32(grubs))]),
    :alpha,
    size => food.heap_quad(size),
    (pixel, size) => food.heap_shadow(pixel.position_2d(), size, light),
  )
  draw_beads(edit pass, food.heap(grubs, twin_grubs, light.time), light)
  if grubs < twin_grubs {
    size = food.heap_size(F32(grubs))
    pass.draw_quads(
      Buffer.of([food.heap_size(F32(twin_grubs))]),
      :alpha,
      twin_size => food.heap_quad(twin_size),
      (pixel, twin_size) => food.shortfall(pixel.position_2d(), size, twin_size, light),
    )
  }

  pass.draw_quads(
    Buffer.of([food.heap_size(F32(twin_grubs))]),
    :alpha,
    size => food.heap_quad(size),
    (pixel, size) => food.heap_outline(pixel.position_2d(), size, light),
  )
}

fn draw_tangle(edit pass: RenderPass, world: World, light: Light) {
  vines = wood.vine_pieces(world.tangle, light)
  draw_wood(edit pass, vines, light)
  draw_leaves(
    edit pass,
    wood.vine_leaves(vines, light.time) + wood.twig_leaves(world.tangle, light.time),
    light,
  )
  draw_wood(edit pass, wood.twig_pieces(world.tangle, world.pointed_twig()), light)
}

fn draw_leaves(edit pass: RenderPass, leaves: [Leaf], light: Light) {
  pass.draw_quads(
    Buffer.of(leaves),
    :alpha,
    leaf => leaf.quad(),
    (pixel, leaf) => leaf.color_at(pixel.position_2d(), light),
  )
}

fn draw_wood(edit pass: RenderPass, pieces: [Wood], light: Light) {
  pass.draw_quads(
    Buffer.of(pieces),
    :alpha,
    piece => piece.quad(),
    (pixel, piece) => piece.color_at(pixel.position_2d(), light),
  )
}

fn draw_beads(edit pass: RenderPass, beads: [Bead], light: Light) {
  pass.draw_quads(
    Buffer.of(beads),
    :alpha,
    bead => bead.quad(light),
    (pixel, bead) => bead.color_at(pixel.position_2d(), light),
  )
}

fn draw_sparks(edit pass: RenderPass, points: [Spark]) {
  pass.draw_quads(
    Buffer.of(points),
    :add,
    spark => spark.quad(),
    (pixel, spark) => spark.color_at(pixel.position_2d()),
  )
}
