// Who is pressing on the picture. The viewer has one hand, so the keys and the pointers take turns.
import shading { Vec2 }
import ./session

// A finger that has only landed may be the first of a pinch, so the world hasn't felt it yet.
pub type Presser = nobody | keys | pointer(id: Int) | landed_finger(id: Int, place: Vec2)

pub var presser = Presser.nobody

// The id of the pointer that has the turn, if one does.
pub fn pointer_id() -> Int? {
  match @presser {
    :pointer(id) | :landed_finger(id, _) => id
    :nobody | :keys => none
  }
}

pub fn press(by: Presser, place: Vec2) {
  @presser = by
  session.press(place)
}

pub fn land_finger(id: Int, place: Vec2) { @presser = :landed_finger(id, place) }

// A finger that has only landed now presses where it did so.
pub fn press_landed_finger() {
  if @presser is :landed_finger(id, place) { press(:pointer(id), place) }
}

// This is the one way that a press ends, whoever made it.
pub fn release() {
  @presser = :nobody
  session.send(:release)
}

pub fn release_if_keys() {
  if @presser == :keys { release() }
}
