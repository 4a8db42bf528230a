// Showers. They shake the twigs, and heavy drips from the canopy punch holes in the bridges.
import random { Rng }
import shading { Vec2, saturate, vec2 }
import ./stage { between, happens, tick }

const shower_seconds: F32 = 16
const dry_seconds: F32 = 130
const drips_a_second: F32 = 5

pub const drip_velocity: Vec2 = vec2(-9, 85)
pub const splash_seconds: F32 = 0.5

pub data Splash { at: Vec2, age: F32 = 0 }

// `rain` eases between 0 and 1. `until_change` is the seconds left in this shower or dry spell.
pub type Weather {
  pub readonly rain: F32 = 0,
  pub readonly is_showering: Bool = false,
  pub readonly drips: List<Vec2> = [],
  pub readonly splashes: List<Splash> = [],
  until_change: F32 = dry_seconds,
  rng: Rng,
}

pub fn Weather.new(seed: Int) -> Weather { Weather { rng: random.new(seed) } }

// Starts a shower, or ends one.
pub fn Weather.change(edit self) {
  @is_showering = not @is_showering
  @until_change = if @is_showering { shower_seconds } else { dry_seconds }
}

pub fn Weather.splash(edit self, at: Vec2) { @splashes.push(Splash { at }) }

pub fn Weather.step(edit self) {
  @until_change -= tick
  if @until_change <= 0 { @change() }
  @rain = saturate(@rain + (if @is_showering { tick } else { -tick }) / 2)

  // Drips start far above the stage, where a tall window can see them.
  if happens(edit @rng, @rain * drips_a_second * tick) {
    @drips.push(vec2(between(edit @rng, 25, 170), -150))
  }

  for edit drip in @drips {
    drip += drip_velocity * tick
    if drip.y >= stage.ground_y { @splashes.push(Splash { at: drip }) }
  }

  for edit splash in @splashes { splash.age += tick }
  @drips.retain(drip => drip.y < stage.ground_y)
  @splashes.retain(splash => splash.age < splash_seconds)
}
