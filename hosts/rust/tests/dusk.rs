//! Films scenes in which only a part of the picture is sharp enough for its patches to be tracked.

mod common;

use common::footage::{Footage, Noise, Setup, USUAL};
use common::jolts::Place;
use common::paths::uneven_tremor_of;
use common::scenes::scatter;
use std::f64::consts::TAU;
use steadier::garden::Garden;

/// Blends the four values around a spot, which `at` gives for each whole column and row.
fn blend(x: f64, y: f64, at: impl Fn(i64, i64) -> f64) -> f64 {
    let (column, row) = (x.floor() as i64, y.floor() as i64);
    let (right, down) = (x - column as f64, y - row as f64);
    let along = |row| at(column, row) * (1.0 - right) + at(column + 1, row) * right;
    along(row) * (1.0 - down) + along(row + 1) * down
}

/// Detail at every size from 2 to 128 pixels, with a spread of about 1.
fn detail(x: f64, y: f64) -> f64 {
    let blotches = |seed: i32| {
        let size = 2f64.powi(seed);
        blend(x / size, y / size, |column, row| scatter(seed.into(), column, row))
    };
    (1..=7).map(blotches).sum()
}

/// Films a dim garden with noise of 4 levels. `flower` is given a frame's number, and returns the
/// middle of a sharp flower of 400 by 320 pixels.
fn dim_garden(frames: usize, tremor: f64, flower: impl Fn(f64) -> Place) -> Footage {
    const SIDE: i64 = 1400;
    let drawn: Vec<_> =
        (0..SIDE * SIDE).map(|at| detail((at % SIDE) as f64, (at / SIDE) as f64)).collect();
    let at = |column: i64, row: i64| drawn[((row + SIDE / 2) * SIDE + column + SIDE / 2) as usize];
    let places: Vec<_> = (0..frames).map(|index| flower(index as f64)).collect();
    Setup { frames, noise: Noise::Bell(4.0), ..USUAL }.film(
        uneven_tremor_of(tremor),
        |x, y, index| {
            let [across, down] = places[index as usize];
            if (x - across).abs() < 200.0 && (y - down).abs() < 160.0 {
                120.0 + 30.0 * blend(y - down, x - across, at)
            } else {
                60.0 + 3.5 * blend(x, y, at)
            }
        },
    )
}

#[test]
fn a_moving_flower_does_not_drag_a_dim_garden() {
    let clip = dim_garden(20, 0.0, |index| [9.0 * index - 90.0, 0.0]);
    assert_eq!(clip.out_by(3.0), []);
}

#[test]
fn a_swaying_flower_does_not_drag_a_dim_garden() {
    let sway = |index: f64| [40.0, 20.0].map(|reach| reach * (TAU * index / 31.0).sin());
    for tremor in [0.0, 8.0] {
        let clip = dim_garden(120, tremor, sway);
        assert_eq!(clip.out_by(3.0), []);

        // Restarting at every frame would also leave the flower out.
        assert!(tremor == 0.0 || clip.restarts().len() <= 24, "{:?}", clip.restarts());
    }
}

#[test]
fn a_hedge_under_a_blank_sky_is_steadied() {
    let hedge = Garden::new(1);
    let scene = |x, y: f64, _| {
        // A pixel on the hedge's top sees some of each, or else that edge would jump by whole rows.
        let cover = (y - (360.0 - 0.22 * 720.0)).clamp(0.0, 1.0);
        220.0 + cover * (hedge.color(x, y, 0) - 220.0)
    };
    let clip = Setup { noise: Noise::Bell(1.5), ..USUAL }.film(uneven_tremor_of(16.0), scene);
    assert_eq!(clip.restarts(), []);
    let left = clip.worst_jolt_left(&clip.steadied(10));
    assert!(left < 0.1, "{left}");
}
