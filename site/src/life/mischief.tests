// Things that a viewer might do, for the tests that draw them at random.
import random { Rng }
import shading { Vec2, vec2 }
import ./audited
import ./building { Temper }
import ./world { World }

pub type Mischief =
  | drag(knot: u8, x: u8, y: u8)
  | swipe(x: u8, y: u8)
  | rain
  | temper(Temper)
  | comb(knot: u8)
  | stalk(comb: u8)
  | wasps(Bool)
  | call

// Places reach well beyond the stage, as they can in a wide or a tall window.
pub fn place_from(x: u8, y: u8) -> Vec2 { vec2(F32(x) - 48, F32(y) / 2 - 14) }

// A drag or a swipe is audited, and the pointer is left pressed.
pub fn make_mischief(edit world: World, mischief: Mischief) {
  match mischief {
    :drag(knot, x, y) => audited.press_knot_and_move(edit world, knot, place_from(x, y))
    :swipe(x, y) => audited.press_and_move(edit world, vec2(80, 120), place_from(x, y))
    :rain => world.change_weather()
    :temper(temper) => world.set_temper(temper)
    :comb(knot) =>
      _ = world.hang_comb(copy world.tangle.knots[Int(knot) % world.tangle.knots.size].at)
    :stalk(comb) => if world.twin.small_combs.get(Int(comb) % 4) is some(hanging) {
      audited.swipe_stalk_and_release(edit world, copy hanging)
    }
    :wasps(is_on) => world.set_wasps(is_on)
    :call => world.call_back()
  }
}

// A drag, a swipe, rain or a change of temper.
pub fn any_mischief(edit rng: Rng) -> Mischief {
  (knot, x, y) = (u8(rng.below(256)), u8(rng.below(256)), u8(rng.below(256)))
  match rng.below(8) {
    0 => :drag(knot, x, y)
    1 => :rain
    2 | 3 => :temper(Temper.all[rng.below(Temper.all.size)])
    else => :swipe(x, y)
  }
}

// Any of those, or else something that's done to the small combs or the wasps.
pub fn any_raiding_mischief(edit rng: Rng) -> Mischief {
  match rng.below(8) {
    0 | 1 | 2 => :comb(u8(rng.below(256)))
    3 => :stalk(u8(rng.below(256)))
    4 => :wasps(rng.chance(0.5))
    else => any_mischief(edit rng)
  }
}
