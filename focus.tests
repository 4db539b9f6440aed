import ./garden

const half = Point { x: 320.0, y: 180.0 }

// Returns a grid of tracks from a camera that turns by `turn` pixels, through a lens of this gain.
fn tracks_of(gain: F64, turn: Point) -> List<Track> {
  focal_length = half.x / gain.sqrt()
  List.filled_by(16 * 9, cell => {
    to = Point { x: F64(cell % 16) * 38.0 - 285.0, y: F64(cell / 16) * 38.0 - 152.0 }
    place = garden.through_lens(focal_length, turn, to).times(1.0 / focal_length)
    from = Point { x: place.x.tan(), y: place.y.tan() / place.x.cos() }.times(focal_length)
    Track { cell, from, shift: to.minus(from) }
  })
}

fn Estimate.after(self, tracks: [Track]) -> Estimate { @judge(half, tracks, tracks.size, []).1 }

test "one frame shows the lens, and the flow then says where each spot went" {
  (gain, turn) = (each(0.1, 0.49, 1.42), each(Point { x: 20.0 }, Point { x: 3.0, y: -9.0 }))
  tracks = tracks_of(gain, turn)
  (verdict, estimate) = Estimate {}.judge(half, tracks, tracks.size, [])
  flow = verdict.flow else panic("lost")
  expect estimate.gain.is_near(gain, 0.02) and verdict.agreeing.size == tracks.size
  expect tracks.all(track => flow.at(track.from).minus(track.shift).squared_length() < 0.3 * 0.3)
}

test "a long lens isn't allowed for, and nor is one that the camera hardly turned to show" {
  expect Estimate {}.after(tracks_of(0.01, Point { x: 20.0 })).lens(half) == Lens {}
  expect Estimate {}.after(tracks_of(1.42, Point { x: 0.05 })).lens(half) == Lens {}
}

test "a lens outlasts a still frame, and a zoom is followed" {
  var estimate =
    Estimate {}.after(tracks_of(1.42, Point { x: 9.0 })).after(tracks_of(1.42, Point {}))
  expect estimate.gain.is_near(1.42, 0.02) and estimate.lens(half).power > 0.0
  for _ in 0..60 { estimate = estimate.after(tracks_of(0.49, Point { x: 9.0 })) }
  expect estimate.gain.is_near(0.49, 0.02)
}
