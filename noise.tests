import random
import ./garden

// Returns the percentage of the patches that are marked, in a garden with `light` of its usual
// contrast, a slope of light, and noise of that spread.
fn marked(light: F64, noise: F64) -> Int {
  var rng = random.new(1)
  pyramid = Pyramid.new(garden.paint(340, 200, (x, y) => {
    90.0 + 0.2 * y + light * (garden.brightness(1, x, y) - 110.0) + noise * rng.normal()
  }))

  all = mark(pyramid, patches.pick(pyramid.finest()))
  100 * all.count(patch => patch.is_like_noise) / all.size
}

test "a noisy sky is like noise, and a garden isn't, even if it's far dimmer than the noise" {
  expect marked(0.0, each(3.0, 20.0)) >= 98
  expect marked(1.0, 3.0) == 0 and marked(0.06, 5.0) == 0
}
