import shading { vec2 }

fn tear_at(at: Vec2) -> Tear {
  Tear { grip: Grip { ant: 0, hold: :ant(1) }, near: at - vec2(1, 0), far: at + vec2(2, 0) }
}

// A swipe goes down the stage at this x, and makes a tear halfway.
fn cut_down(edit cuts: Cuts, id: Int, x: F32) {
  cuts.follow(Swipe { id, path: [vec2(x, 0), vec2(x, 100)] }, [tear_at(vec2(x, 50))])
}

fn is_open(cuts: Cuts, x: F32, y: F32) -> Bool { cuts.lie_between(vec2(x - 1, y), vec2(x + 3, y)) }

fn wait_for(edit cuts: Cuts, steps: Int) {
  for _ in 0..steps { cuts.step() }
}

test "a cut reaches 8 units along its swipe, and not out to the side" {
  var cuts = Cuts()
  cut_down(edit cuts, 1, 70)
  expect is_open(cuts, 70, 42.1) and is_open(cuts, 70, 57.9)
  expect not is_open(cuts, 70, 41.9) and not is_open(cuts, 70, 58.1)
  expect not is_open(cuts, 71.1, 50)
}

test "each cut has its own three seconds" {
  var cuts = Cuts()
  cut_down(edit cuts, 1, 70)
  wait_for(edit cuts, 60)
  cut_down(edit cuts, 2, 75)
  for step in 60..300 {
    expect (is_open(cuts, 70, 50), is_open(cuts, 75, 50)) == (step < 180, step < 240)
    cuts.step()
  }
}

test "each tear of a slow swipe has its own three seconds" {
  var cuts = Cuts()
  cuts.follow(Swipe { id: 1, path: [vec2(70, 0), vec2(70, 19)] }, [tear_at(vec2(70, 20))])
  wait_for(edit cuts, 60)
  cut_down(edit cuts, 1, 70)
  for step in 60..300 {
    expect (is_open(cuts, 70, 27), is_open(cuts, 70, 50)) == (step < 180, step < 240)
    cuts.step()
  }
}

test "a torn grip is known from either end, until its cut closes" {
  var cuts = Cuts()
  cut_down(edit cuts, 1, 70)
  expect cuts.have_torn(Grip { ant: 1, hold: :ant(0) })
  expect not cuts.have_torn(Grip { ant: 2, hold: :ant(0) })
  wait_for(edit cuts, 180)
  expect not cuts.have_torn(Grip { ant: 1, hold: :ant(0) })
}

test "a cut's marks lie along its open part, however many strokes the swipe took" {
  strokes = each(1, 7, 1000)
  var cuts = Cuts()
  path = List.filled_by(strokes + 1, k => vec2(70, F32(k) * 100 / F32(strokes)))
  cuts.follow(Swipe { id: 1, path }, [tear_at(vec2(70, 50.2))])
  for _ in 0..180 {
    expect cuts.marks().size == 40
    expect cuts.marks().all(mark => (mark.at.x - 70).abs() < 0.01 and 42.2 < mark.at.y < 58.2)
    cuts.step()
  }

  expect cuts.marks().is_empty()
}
