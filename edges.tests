import math { tau }
import ./garden

fn sorted_out(take picture: Picture) -> (List<Patch>, List<Edge>) {
  pyramid = Pyramid.new(picture)
  sort_out(pyramid, patches.pick(pyramid.finest()))
}

test "boards at any slant have edges that say which way is across, and no patches" {
  across = Point { x: 1.0 }.turned(each(0.0, 7.0, 30.0, 90.0, 135.0).to_radians())
  (patches, edges) = sorted_out(garden.paint(340, 200, (x, y) => {
    150.0 - 100.0 * (6.0 * (tau * Point { x, y }.dot(across) / 24.0).cos() - 5.0).clamp(0.0, 1.0)
  }))

  expect patches.is_empty() and edges.size >= 140
  expect edges.all(edge => edge.across.dot(across).abs() > 0.99)
}

test "a garden under a straight horizon has no boards, and keeps its patches" {
  picture =
    garden.paint(340, 200, (x, y) => if y < 40.0 { 230.0 } else { garden.brightness(1, x, y) })
  expect sorted_out(picture) == (patches.pick(picture), [])
}
