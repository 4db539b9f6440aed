// Estimates how fast something changes, from its value at each frame.

// The change for each frame's time, and how fast that itself changes.
pub data Rate { speed: F64 = 0.0, acceleration: F64 = 0.0 }

// A tremor swings in four or five frames, and the nearest two alone would miss a third of its
// speed. So up to this many on each side are used.
const most_reach = 8

// Returns the rate at each value, by the polynomial through those around it.
pub fn of(values: [F64]) -> List<Rate> {
  claim result.size == values.size

  last = values.size - 1
  List.filled_by(values.size, at => {
    if 0 < at < last { return between(values, at) }

    // An end has only one side to go by, and a curve through that would overshoot in a tremor.
    Rate { speed: values[min(at + 1, last)] - values[max(at - 1, 0)] }
  })
}

fn between(values: [F64], at: Int) -> Rate {
  reach = min(most_reach, min(at, values.size - 1 - at))
  var speed = 0.0, acceleration = 0.0
  for nearer, weight in weights[reach] {
    (ahead, behind) = (values[at + nearer + 1] - values[at], values[at - nearer - 1] - values[at])
    speed += weight.speed * (ahead - behind)
    acceleration += weight.acceleration * (ahead + behind)
  }

  Rate { speed, acceleration }
}

// For each reach, the weights of the central differences at distances of 1, 2 and so on.
const weights: List<List<Rate>> = List.filled_by(most_reach + 1, weights_for)

fn weights_for(reach: Int) -> List<Rate> {
  var found = List<Rate>(), factor = -1.0
  for distance in 1..=reach {
    factor *= -F64(reach - distance + 1) / F64(reach + distance)
    found.push(Rate {
      speed: factor / F64(distance),
      acceleration: 2.0 * factor / F64(distance * distance),
    })
  }

  found
}
