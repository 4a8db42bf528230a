// The grubs.
import shading { Rgb, Vec2, rgb }
import ./beads { Bead }

const ivory: Rgb = rgb(1.15, 1.05, 0.8)

pub fn grub(center: Vec2, heading: Vec2) -> Bead {
  Bead {
    from: center - heading * 0.95,
    to: center + heading * 0.95,
    radius: 0.5,
    color: ivory,
    rings: 5,
  }
}
