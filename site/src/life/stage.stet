// Where the fixed things are. x runs right and y runs down, and an ant is about 4 units long.
import random { Rng }
import shading { Vec2, mix, vec2 }
import ../rules/timing { steps_a_second }

pub const size: Vec2 = vec2(160, 100)
pub const ground_y: F32 = 89

// The column runs from a wasps' comb, which it's raiding for grubs, to a heap on top of a stump.
pub const big_comb: Vec2 = vec2(11, 42)
pub const stump_top: Vec2 = vec2(143, 68)
pub const stump_radius: F32 = 14

// The trail ends at the foot of the heap.
pub const home: Vec2 = stump_top - vec2(stump_radius - 3, 0.3)

// Each step takes this many seconds.
pub const tick: F32 = 1 / F32(steps_a_second)

pub fn has(place: Vec2) -> Bool { 0 <= place.x <= size.x and 0 <= place.y <= size.y }

pub fn between(edit rng: Rng, low: F32, high: F32) -> F32 { mix(low, high, F32(rng.float())) }

pub fn happens(edit rng: Rng, chance: F32) -> Bool { rng.float() < F64(chance) }
