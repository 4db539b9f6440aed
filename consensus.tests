import ./flow { Motion }

fn Verdict.motion(self) -> Motion? { @flow.map(flow => flow.motion()) }

// Makes tracks in 16 columns and 9 rows, each with an error of up to a tenth of a pixel.
fn tracks_of(shift_at: fn(Point) -> Point) -> List<Track> {
  var rng = random.new(7), tracks = List<Track>()
  for cell in 0..16 * 9 {
    from = Point { x: F64(cell % 16) * 60.0 - 450.0, y: F64(cell / 16) * 60.0 - 240.0 }
    error = Point { x: rng.float() - 0.5, y: rng.float() - 0.5 }.times(0.2)
    tracks.push(Track { cell, from, shift: shift_at(from).plus(error) })
  }

  tracks
}

// The camera's own doing: a shift of 6, -3 and a roll of 0.01.
fn background(from: Point) -> Point {
  (cos, sin) = (0.01.cos(), 0.01.sin())
  Point { x: cos * from.x - sin * from.y + 6.0, y: sin * from.x + cos * from.y - 3.0 }.minus(from)
}

fn is_background(verdict: Verdict) -> Bool {
  motion = verdict.motion() else return false
  motion.shift.minus(Point { x: 6.0, y: -3.0 }).squared_length() < 0.1 * 0.1
    and motion.roll.is_near(0.01, 0.0003)
}

test "shift and roll are measured" {
  verdict = judge(tracks_of(background), 144)
  expect is_background(verdict) and verdict.agreeing.size == 144
}

test "a subject that fills three eighths of the picture is left out, however it moves" {
  own = each(Point { x: 1.5 }, Point { y: -1.5 }, Point { x: -6.0, y: 3.0 }, Point { x: 40.0 })
  verdict = judge(
    tracks_of(from => background(from).plus(if from.x < -100.0 { own } else { Point {} })),
    144,
  )
  expect is_background(verdict) and verdict.agreeing.all(cell => cell % 16 >= 6)
}

// A block of cells that moves by `x`, `y` more than the background does.
data Subject {
  left: Int where 0 <= it < 16,
  top: Int where 0 <= it < 9,
  columns: Int where 1 <= it <= 8,
  rows: Int where 1 <= it <= 4,
  x: Int where -20 <= it <= 20,
  y: Int where -20 <= it <= 20,
}

fn Subject.covers(self, cell: Int) -> Bool {
  0 <= cell % 16 - @left < @columns and 0 <= cell / 16 - @top < @rows
}

type SkyRows = Int where 0 <= it <= 8

test "a smaller subject is left out, wherever it is and however much is empty sky" (
  subject: Subject,
  sky_rows: SkyRows,
) {
  var tracks =
    tracks_of(background).filter(track => track.cell / 16 >= sky_rows or subject.covers(track.cell))
  own = Point { x: F64(subject.x), y: F64(subject.y) }
  for edit track in tracks {
    if subject.covers(track.cell) { track.shift = track.shift.plus(own) }
  }

  // Patches that are within about a pixel of each other agree, as README.md says under Limits.
  covered = tracks.count(track => subject.covers(track.cell))
  if 5 * covered <= 2 * tracks.size and own.squared_length() >= 2.0 * 2.0 {
    rest = tracks.filter(track => not subject.covers(track.cell))
    (verdict, without) = (judge(tracks, tracks.size), judge(rest, tracks.size))
    expect verdict.agreeing == rest.map(track => track.cell)
    expect verdict.motion() is some(motion)
      and without.motion() is some(right)
      and motion.shift.minus(right.shift).squared_length() < 0.1 * 0.1
      and motion.roll.is_near(right.roll, 0.0003)
  }
}

test "leaves that blow every way are left out, even if they're two thirds of the picture" (
  seed: u32,
) {
  var rng = random.new(seed), tracks = tracks_of(background)
  for edit track in tracks {
    if track.cell % 3 != 0 {
      track.shift = Point { x: 30.0 * rng.normal(), y: 30.0 * rng.normal() }
    }
  }

  expect is_background(judge(tracks, 144))
}

test "a rolling shutter's lean and a step forward don't split the background" {
  tracks = tracks_of(from => Point { x: 20.0 + 0.02 * from.y, y: 0.0 }.plus(from.times(0.01)))
  verdict = judge(tracks, 144)
  expect verdict.agreeing.size == 144
  expect verdict.motion() is some(motion) and motion.shift.x.is_near(20.0, 0.1)
}

test "one row of patches under an empty sky is enough" {
  expect is_background(judge(tracks_of(background).filter(track => track.from.y == 60.0), 16))
}

test "patches that all disagree give no motion" (seed: u32) {
  var rng = random.new(seed), tracks = tracks_of(background)
  for edit track in tracks {
    track.shift = Point { x: 30.0 * rng.normal(), y: 30.0 * rng.normal() }
  }

  expect judge(tracks, 144).motion() is none
}

fn is_believed(found: Size, counted: Size) -> Bool {
  judge(tracks_of(background)[..found], counted).motion() is not none
}

test is_believed {
  0, 0    => false
  7, 7    => false
  8, 8    => true
  28, 144 => false
  29, 144 => true
}

test "the background of the frame before outvotes a larger subject" {
  tracks =
    tracks_of(from => background(from).plus(Point { x: if from.x < 120.0 { 9.0 } else { 0.0 } }))
  known = tracks.filter(track => track.from.x > 120.0).map(track => track.cell)
  expect known.size == 54 and not is_background(judge(tracks, 144))
  expect is_background(judge(tracks, 144, known))
}

test "a flow knows where its tracks were, in a picture of any size" {
  row = tracks_of(_ => Point {}).filter(track => track.from.y == 60.0)
  footing = (best_flow(row) else panic("lost")).enlarged(1).footing
  expect footing.center.x.is_near(0.0, 30.0) and footing.center.y.is_near(120.0, 1e-9)
  expect footing.xx.sqrt().is_near(553.0, 30.0) and footing.yy.is_near(0.0, 1e-9)
}
