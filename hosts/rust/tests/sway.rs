//! Films a tremor with a rolling shutter, while the camera also sways or pans.

mod common;

use common::footage::{Footage, Setup, USUAL};
use common::paths::{tremor_of, wave};
use common::scenes::leaves;
use steadier::garden::Camera;
use stet_steady::Plan;

/// Adds a tremor to a slower movement.
fn film(slow: impl Fn(f64) -> Camera + Copy + Sync + 'static) -> Footage {
    let path = move |time| {
        let (a, b) = (tremor_of(16.0)(time), slow(time));
        Camera { x: a.x + b.x, y: a.y + b.y, roll: a.roll + b.roll }
    };
    Setup { frames: 120, readout: 0.7, ..USUAL }.film(path, leaves(1))
}

fn sway(time: f64) -> Camera {
    Camera { x: 20.0 * wave(time, 0.7, 0.0), y: 20.0 * wave(time, 0.7, 1.0), roll: 0.0 }
}

#[track_caller]
fn assert_straight(clip: &Footage, plan: &Plan) {
    let (middle, corners) = clip.middle_and_corners(plan);
    assert!(middle < 0.05 && corners < 0.1, "{middle}, {corners}");
}

#[test]
fn a_sway_does_not_bring_the_wobble_back() {
    let clip = film(sway);
    assert_straight(&clip, &clip.survey.plan(10).unwrap());
}

#[test]
fn a_sway_does_not_bring_the_wobble_back_in_a_levelled_clip() {
    let clip = film(|time| Camera { roll: 2f64.to_radians(), ..sway(time) });
    for (allowance, least) in [(15, 2.0), (12, 1.2)] {
        let plan = clip.survey.plan_with_level(allowance, 2.0, None).unwrap();
        assert!(plan.level().unwrap() >= least);
        assert_straight(&clip, &plan);
    }
}

#[test]
fn the_easing_of_a_pan_does_not_bring_the_wobble_back() {
    let clip =
        film(|time| Camera { x: 20.0 * (time.clamp(30.0, 75.0) - 30.0), ..Camera::default() });
    for allowance in [12, 15, 25] {
        assert_straight(&clip, &clip.survey.plan(allowance).unwrap());
    }

    // With room for everything, the pan is eased in full.
    assert!((20.0..21.0).contains(&clip.survey.plan(25).unwrap().crop().unwrap()));
}
