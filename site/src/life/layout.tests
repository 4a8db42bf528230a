// What the tests take for granted about a tangle that has been grown.

// Twig 0 is the boughs, which never move. Every other twig hangs loose, and can be dragged.
pub fn is_loose(knot: Knot) -> Bool { knot.twig > 0 }

pub fn loose_knots(tangle: Tangle) -> List<Knot> { tangle.knots.filter(is_loose) }

// The place of one loose knot, for a test that any would do for.
pub fn loose_place(tangle: Tangle) -> Vec2 {
  tangle.knots.first_where(knot => knot.twig == 2)?.at else panic("there are several twigs")
}
