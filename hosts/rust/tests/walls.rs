//! Films brick walls, on which every patch matches in many places.

mod common;

use common::footage::{Footage, Noise, Setup, USUAL};
use common::jolts::Place;
use common::paths::{panning, uneven_tremor_of};
use common::scenes::scatter;
use steadier::garden::{Camera, Garden};

/// Staggered bricks of 45 by 15 pixels, with mortar that's 2.5 pixels wide and 80 levels paler.
/// Each brick's own shade is within `shades` levels either way, and `grain` is a spread.
fn bricks(x: f64, y: f64, shades: f64, grain: f64) -> f64 {
    let row = (y / 15.0).floor();
    let along = x + 22.5 * row;
    let line =
        |at: f64, every: f64| (1.75 - (at - (at / every).round() * every).abs()).clamp(0.0, 1.0);
    let face = 100.0
        + shades * scatter(1, (along / 45.0).floor() as i64, row as i64)
        + grain * 3f64.sqrt() * scatter(2, (x / 2.0).floor() as i64, (y / 2.0).floor() as i64);
    face + line(y, 15.0).max(line(along, 45.0)) * (180.0 - face)
}

fn identical(x: f64, y: f64, _: f64) -> f64 {
    bricks(x, y, 0.0, 0.0)
}

fn shaded(x: f64, y: f64, _: f64) -> f64 {
    bricks(x, y, 4.5, 1.6)
}

/// Identical bricks, with a flower bed in the bottom quarter of the picture.
fn above_a_bed() -> impl Fn(f64, f64, f64) -> f64 {
    let bed = Garden::new(1);
    move |x, y, index| if y > 180.0 { bed.color(x, y, 0) } else { identical(x, y, index) }
}

/// A dog of 440 by 320 pixels crosses `wall` at `speed` pixels a frame.
fn with_a_dog(wall: fn(f64, f64, f64) -> f64, speed: f64) -> impl Fn(f64, f64, f64) -> f64 {
    let coat = Garden::new(2);
    move |x, y, index| {
        let on_dog = x + 250.0 - speed * index;
        if on_dog.abs() < 220.0 && y.abs() < 160.0 {
            coat.color(on_dog, y, 0)
        } else {
            wall(x, y, index)
        }
    }
}

const SETUP: Setup = Setup { noise: Noise::Bell(1.5), ..USUAL };

/// Films a tremor of `size` pixels, during a pan of `pan` pixels a frame.
fn film(
    frames: usize,
    size: f64,
    pan: f64,
    scene: impl Fn(f64, f64, f64) -> f64 + Sync,
) -> Footage {
    Setup { frames, ..SETUP }.film(panning(uneven_tremor_of(size), pan), scene)
}

#[track_caller]
fn assert_followed(clip: &Footage) {
    assert_eq!(clip.out_by(1.0), []);
    assert!(10 * clip.restarts().len() < clip.frames.len(), "{:?}", clip.restarts());
}

/// Returns the shift for one move of the camera, to the nearest half pixel.
fn shift([x, y]: Place, scene: impl Fn(f64, f64, f64) -> f64 + Sync) -> Option<Place> {
    let path = move |time| Camera { x: x * time, y: y * time, roll: 0.0 };
    let exact = Setup { frames: 2, ..SETUP }.film(path, scene).motions[1]?.shift;
    Some([exact.x, exact.y].map(|pixels| (2.0 * pixels).round() / 2.0))
}

#[test]
fn a_slight_tremor_before_identical_bricks_is_steadied() {
    let clip = film(90, 4.0, 0.0, identical);
    assert_followed(&clip);
    let left = clip.worst_jolt_left(&clip.steadied(10));
    assert!(left < 0.25, "{left}");
    assert_eq!(shift([4.0, 3.0], identical), Some([-4.0, -3.0]));
}

#[test]
fn a_flower_bed_tells_identical_bricks_apart() {
    let scene = above_a_bed();
    assert_eq!(shift([45.0, 0.0], &scene), Some([-45.0, 0.0]));
    for pan in [0.0, 45.0] {
        assert_followed(&film(30, 16.0, pan, &scene));
    }
}

#[test]
fn bricks_are_told_apart_by_their_own_shades() {
    assert_eq!(shift([50.0, 7.0], shaded), Some([-50.0, -7.0]));
    for pan in [0.0, 15.0, 30.0, 45.0] {
        assert_followed(&film(30, 16.0, pan, shaded));
    }
}

#[test]
fn a_dog_that_crosses_a_wall_is_ignored() {
    assert_followed(&film(45, 16.0, 0.0, with_a_dog(shaded, 10.0)));
}

#[test]
fn a_dog_that_moves_nearly_a_brick_a_frame_is_not_taken_for_a_pan() {
    assert_followed(&film(12, 4.0, 0.0, with_a_dog(identical, 40.0)));
    assert_followed(&film(12, 4.0, 0.0, with_a_dog(shaded, 45.0)));
}

#[test]
fn the_top_of_a_wall_tells_its_rows_apart() {
    let under_the_sky = |x, y, index| if y < -100.0 { 220.0 } else { identical(x, y, index) };
    assert_eq!(shift([3.0, 32.0], under_the_sky), Some([-3.0, -32.0]));
}

#[test]
fn a_cut_to_another_part_of_a_wall_is_noticed() {
    assert_eq!(shift([900.0, 0.0], shaded), None);
    assert_eq!(shift([900.0, 0.0], above_a_bed()), None);
}
