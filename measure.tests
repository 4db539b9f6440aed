// Scenes that are hard to measure, put through a Survey as a caller would.

import math { tau }
import random
import ./clips { gray, motions_in }
import ./flow { Motion }
import ./format { Format }
import ./garden
import ./point { Point }
import ./steady { Survey }

// In tenths of a pixel.
type Jolt = Int where -100 <= it <= 100

const wide = Format { ..gray, width: 336, height: 192 }

fn length(step: Point) -> F64 { step.squared_length().sqrt() }

// Films a scene at steps 0 and 1, with noise of that spread, and measures the motion between them.
fn motion_in(noise: F64, scene: fn(Point, F64) -> F64) -> Motion? {
  var rng = random.new(1), survey = Survey.new(wide), motion: Motion? = none
  for step in [0.0, 1.0] {
    frame = garden.paint(
      wide.width,
      wide.height,
      (x, y) => scene(Point { x, y }, step) + noise * rng.normal(),
    )
    motion = survey.add(frame.levels).motion
  }

  motion
}

// A grid of slats, or of mortar if each row is `staggered`, with the garden showing between them.
// `across` and `down` are how often it repeats, in pixels.
data Grid {
  across: Int where 12 <= it <= 50,
  down: Int where 12 <= it <= 50,
  degrees: Int where 0 <= it < 90,
  is_staggered: Bool,
}

fn Grid.brightness(self, spot: Point) -> F64 {
  turned = spot.turned(F64(@degrees).to_radians())
  rows = turned.y / F64(@down)
  columns = turned.x / F64(@across) + if @is_staggered { rows.floor() / 2.0 } else { 0.0 }
  cover = (3.0 * max((tau * rows).cos(), (tau * columns).cos()) - 1.0).clamp(0.0, 1.0)
  230.0 * cover + 0.7 * (1.0 - cover) * garden.brightness(1, spot.x, spot.y)
}

fn Grid.is_measured(self, x: Jolt, y: Jolt) -> Bool {
  shift = Point { x: F64(x), y: F64(y) }.times(0.1)
  motion_in(0.0, (spot, step) => @brightness(spot.minus(shift.times(step)))) is some(motion)
    and motion.shift.minus(shift).squared_length() < 0.25 * 0.25
}

test "a jolt is measured right in front of any grid" (grid: Grid, x: Jolt, y: Jolt) {
  set_time_limit(120s)
  expect grid.is_measured(x, y)
}

test "a wrong slat doesn't win by being a whole number of pixels away" {
  expect Grid { across: 12, down: 26, degrees: 11, is_staggered: false }.is_measured(85, 0)
  expect Grid { across: 12, down: 12, degrees: 6, is_staggered: true }.is_measured(2, 24)
}

test "slats that are close together in one direction only are seen to repeat" {
  expect Grid { across: 48, down: 12, degrees: 7, is_staggered: false }.is_measured(0, 5)
}

// What there is to tell one brick from another.
type Clue = nothing | shades | flower_bed

// Staggered bricks, with sharp and thin lines of mortar.
data Wall { length: Int where 18 <= it <= 45, height: Int where 7 <= it <= 16, clue: Clue }

fn Wall.brightness(self, spot: Point) -> F64 {
  if @clue is :flower_bed and spot.y > 48.0 { return garden.brightness(1, spot.x, spot.y) }
  garden.bricks(
    spot.x,
    spot.y,
    F64(@length),
    F64(@height),
    if @clue is :shades { 4.5 } else { 0.0 },
  )
}

// Returns the shifts that leave a wall looking just as `shift` does.
fn Wall.same_as(self, shift: Point) -> List<Point> {
  if @clue is not :nothing { return [shift] }
  List.filled_by(15 * 15, at => {
    (bricks, rows) = (F64(at % 15 - 7), F64(at / 15 - 7))
    shift.plus(Point { x: (bricks + rows / 2.0) * F64(@length), y: rows * F64(@height) })
  })
}

// In tenths of a pixel.
type Swing = Int where -250 <= it <= 250

fn Wall.is_measured(self, x: Swing, y: Jolt) -> Bool {
  shift = Point { x: F64(x), y: F64(y) }.times(0.1)
  motion =
    motion_in(1.0, (spot, step) => @brightness(spot.minus(shift.times(step)))) else return false
  fitting = @same_as(shift)
  fitting.any(fit => length(fit.minus(motion.shift)) < 0.5)
    and fitting.all(fit => length(motion.shift) < length(fit) + 0.5)
}

test "before any wall, the motion is the shortest that the whole picture fits" (
  wall: Wall,
  x: Swing,
  y: Jolt,
) {
  set_time_limit(120s)
  expect wall.is_measured(x, y)
}

test "a shift that lines up the rows, and not the joints, doesn't win by being shorter" {
  expect Wall { length: 32, height: 8, clue: :nothing }.is_measured(0, -81)
}

// The spread of a sensor's noise, in levels. The garden's own is about 26.
type Noise = Int where 0 <= it <= 40
type Stride = Int where 4 <= it <= 12

test "however noisy the frames, a motion is the background's or there's none" (
  noise: Noise,
  jolt: Jolt,
  stride: Stride,
) {
  set_time_limit(120s)

  // The subject is the middle third of the picture.
  shift = Point { x: F64(jolt) / 50.0 }
  motion = motion_in(F64(noise), (seen, step) => {
    spot = seen.minus(shift.times(step))
    if seen.x.abs() < 56.0 {
      garden.brightness(2, spot.x, spot.y - step * F64(stride))
    } else {
      garden.brightness(1, spot.x, spot.y)
    }
  })

  if motion is some(found) { expect length(found.shift.minus(shift)) < 1.0 }
}

type Degrees = Int where 10 <= it <= 100

// The rows of blank sky at the top of the picture.
type SkyRows = Int where 0 <= it <= 110

test "through any lens, the motion is that of the middle of the picture" (
  width: Degrees,
  x: Jolt,
  y: Jolt,
  sky: SkyRows,
) {
  set_time_limit(120s)
  focal_length = 168.0 / (F64(width) / 2.0).to_radians().tan()
  turn = Point { x: F64(x) / 10.0, y: F64(y) / 20.0 }
  motion = motion_in(1.0, (seen, step) => {
    spot = garden.through_lens(focal_length, turn.times(step), seen)
    cover = (spot.y + 97.0 - F64(sky)).clamp(0.0, 1.0)
    210.0 + cover * (garden.brightness(1, spot.x, spot.y) - 210.0)
  })

  expect motion is some(found) and length(found.shift.plus(turn)) < 0.25 + 0.02 * length(turn)
}

// The rows at the foot of the picture that aren't sky.
type HedgeRows = Int where 20 <= it <= 100

// In hundredths of a level for each pixel.
type Slope = Int where -30 <= it <= 30

fn outlasts_noise(noise: Noise, rows: HedgeRows, slope: Slope, jolt: Jolt) -> Bool {
  var rng = random.new(2)
  shift = Point { x: F64(jolt) / 10.0 }
  motions = [0.0, F64(noise)].map(spread => motion_in(0.0, (seen, step) => {
    spot = seen.minus(shift.times(step))
    if spot.y > 96.0 - F64(rows) {
      garden.brightness(1, spot.x, spot.y)
    } else {
      150.0 + F64(slope) / 100.0 * spot.y + spread * rng.normal()
    }
  }))

  motions[0] is none or (motions[1] is some(found) and length(found.shift.minus(shift)) < 1.0)
}

test "noise in a blank sky doesn't lose a hedge that's followed under a clean one" (
  noise: Noise,
  rows: HedgeRows,
  slope: Slope,
  jolt: Jolt,
) {
  set_time_limit(120s)
  expect outlasts_noise(noise, rows, slope, jolt)
}

test "noise doesn't draw a thin hedge's patches up into the sky" {
  expect outlasts_noise(13, 20, 0, 0)
}

test "a cut is noticed under a caption, even if the lawn is as fine as noise" {
  frames = [1, 1, 2].map(seed => {
    var rng = random.new(seed)
    garden.paint(wide.width, wide.height, (x, y) => {
      if x > 0.0 and y > 50.0 { garden.brightness(1, x, y) } else { 120.0 + 20.0 * rng.normal() }
    }).levels
  })

  var survey = Survey.new(wide)
  expect frames.map(frame => survey.add(frame).motion is not none) == [false, true, false]
}

// A sharp subject, of up to a fifth of the picture. `x` and `y` are its middle.
data Flower {
  width: Int where 60 <= it <= 130,
  height: Int where 50 <= it <= 100,
  x: Int where -100 <= it <= 100,
  y: Int where -45 <= it <= 45,
  stride: Stride,
}

// How much of its usual contrast the garden has, as a percentage.
type Light = Int where 10 <= it <= 40
type MildNoise = Int where 0 <= it <= 5

test "however dim the garden, a motion is its own or there's none" (
  light: Light,
  noise: MildNoise,
  jolt: Jolt,
  flower: Flower,
) {
  set_time_limit(120s)
  shift = Point { x: F64(jolt) / 20.0 }
  motion = motion_in(F64(noise), (seen, step) => {
    spot = seen.minus(shift.times(step))
    (x, y) = (spot.x - F64(flower.x), spot.y - F64(flower.y) - step * F64(flower.stride))
    if 2.0 * x.abs() < F64(flower.width) and 2.0 * y.abs() < F64(flower.height) {
      garden.brightness(2, x, y)
    } else {
      40.0 + F64(light) / 100.0 * garden.brightness(1, spot.x, spot.y)
    }
  })

  if motion is some(found) { expect length(found.shift.minus(shift)) < 1.0 }
}

// Plain boards at any slant. `spacing` is in pixels, and each gap is `depth` levels darker.
data Fence {
  spacing: Int where 24 <= it <= 45,
  degrees: Int where 0 <= it < 180,
  depth: Int where 40 <= it <= 120,
}

fn Fence.across(self) -> Point { Point { x: 1.0 }.turned(F64(@degrees).to_radians()) }

fn Fence.brightness(self, spot: Point) -> F64 {
  boards = spot.dot(@across()) / F64(@spacing)
  150.0 - F64(@depth) * (2.0 - F64(@spacing) * (boards - boards.round()).abs()).clamp(0.0, 1.0)
}

// The flower moves by its stride across the boards, and by `slide` along them.
fn Fence.is_measured_or_lost(self, flower: Flower, slide: Jolt, x: Jolt, y: Jolt) -> Bool {
  shift = Point { x: F64(x), y: F64(y) }.times(0.05)
  own = Point { x: F64(flower.stride), y: F64(slide) / 20.0 }.turned(F64(@degrees).to_radians())
  motion = motion_in(1.0, (seen, step) => {
    spot = seen.minus(shift.times(step))
    petal = spot.minus(own.times(step)).minus(Point { x: F64(flower.x), y: F64(flower.y) })
    if 2.0 * petal.x.abs() < F64(flower.width) and 2.0 * petal.y.abs() < F64(flower.height) {
      garden.brightness(2, petal.x, petal.y)
    } else {
      @brightness(spot)
    }
  })

  found = motion else return true
  length(found.shift.minus(shift)) < 1.0
}

test "before any boards, a motion is their own or there's none" (
  fence: Fence,
  flower: Flower,
  slide: Jolt,
  x: Jolt,
  y: Jolt,
) {
  set_time_limit(120s)
  expect fence.is_measured_or_lost(flower, slide, x, y)
}

test "faint boards that slant don't seem to slide along themselves" {
  flower = Flower { width: 60, height: 50, x: 0, y: 0, stride: 4 }
  expect Fence { spacing: 24, degrees: 7, depth: 40 }.is_measured_or_lost(flower, 0, -3, 0)
}

test "patches that have both a flower and an edge aren't taken for the boards" {
  ((spacing, degrees, depth), (width, height, x, y, stride), slide, across, down) = each(
    ((40, 1, 69), (116, 50, 0, 0, 4), -12, 0, 0),
    ((39, 0, 41), (116, 94, 93, 0, 4), -11, 0, 0),
    ((24, 114, 67), (66, 78, 14, 12, 7), -8, 20, 0),
    ((37, 119, 101), (130, 100, -59, 19, 4), 57, 98, 93),
    ((29, 0, 92), (97, 56, -13, 22, 4), -32, 46, 84),
    ((26, 6, 111), (66, 54, -29, -37, 4), -60, 27, -23),
  )
  flower = Flower { width, height, x, y, stride }
  expect Fence { spacing, degrees, depth }.is_measured_or_lost(flower, slide, across, down)
}

test "a flower's own outline doesn't pass for boards that moved with it" {
  flower = Flower { width: 90, height: 86, x: -77, y: 32, stride: 9 }
  expect Fence { spacing: 33, degrees: 0, depth: 43 }.is_measured_or_lost(flower, 58, 22, 92)
}

// A subject walks in from the left, until it fills two thirds of the picture.
fn walk(stride: Stride) -> List<List<u8>> {
  List.filled_by(110 / stride, at => {
    (walked, shake) = (F64(stride * at), 2.0 * F64(at).sin())
    garden.paint(gray.width, gray.height, (x, y) => {
      is_subject = x < walked - 80.0
      garden.brightness(
        if is_subject { 2 } else { 1 },
        if is_subject { x - walked } else { x },
        y + shake,
      )
    }).levels
  })
}

test "repeating a frame changes nothing about the others" {
  set_time_limit(120s)
  frames = walk(each(5, 9))
  at = each(0..frames.size)
  var motions = motions_in(frames[..at + 1] + frames[at..])
  expect motions.remove(at + 1) == Motion {}
  expect motions == motions_in(frames)
}

// A strip that walks right through the picture from one side. Its `width` is in pixels.
data Passer {
  width: Int where 40 <= it <= 200,
  stride: Int where 8 <= it <= 14,
  side: Side,
  is_shaken: Bool,
}

type Side = left | right | top

// The way that it walks, and how far it has to go to the middle.
table Side.way(self) -> (Point, F64) {
  :left  => (Point { x: 1.0 }, 80.0)
  :right => (Point { x: -1.0 }, 80.0)
  :top   => (Point { y: 1.0 }, 48.0)
}

fn Passer.shake(self, at: Int) -> Point {
  if @is_shaken { Point { x: F64(at).sin(), y: (2.0 * F64(at)).cos() } } else { Point {} }
}

fn Passer.frame(self, at: Int) -> List<u8> {
  ((way, half), shake) = (@side.way(), @shake(at))
  walked = way.times(F64(@stride * (at - 1)) - half)
  garden.paint(gray.width, gray.height, (x, y) => {
    spot = Point { x, y }.minus(shake)
    own = spot.minus(walked)
    is_hidden = -F64(@width) <= own.dot(way) < 0.0
    if is_hidden {
      garden.brightness(2, own.x, own.y)
    } else {
      garden.brightness(1, spot.x, spot.y)
    }
  }).levels
}

test "a shot follows the garden or a passer-by, and never one and then the other" (passer: Passer) {
  set_time_limit(120s)
  (way, half) = passer.side.way()
  count = 3 + (2 * half.to_int_clamped() + passer.width) / passer.stride
  var was_garden: Bool? = none
  for at, found in motions_in(List.filled_by(count, at => passer.frame(at))) {
    motion = found else {
      was_garden = none
      continue
    }

    own = motion.shift.minus(passer.shake(at)).plus(passer.shake(at - 1))
    is_garden = length(own) < 1.0
    expect is_garden or length(own.minus(way.times(F64(passer.stride)))) < 1.0
    expect is_garden == (was_garden else is_garden)
    was_garden = is_garden
  }
}
