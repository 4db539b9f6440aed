//! Films through a pinhole that turns in place, so that the sides of the picture move further than
//! its middle.

mod common;

use common::footage::{Footage, Setup, USUAL};
use common::jolts::{worst, CORNERS, MIDDLE};
use common::passes::{has_no_readout, render};
use common::paths::{panning, tremor_of};
use common::scenes::leaves;

const WIDE: Setup = Setup { lens: Some(100.0), ..USUAL };

/// Films a tremor during a steady pan of `speed` pixels a frame.
fn pan(
    setup: Setup,
    tremor: f64,
    speed: f64,
    scene: impl Fn(f64, f64, f64) -> f64 + Sync,
) -> Footage {
    setup.film(panning(tremor_of(tremor), speed), scene)
}

#[test]
fn through_a_wide_lens_the_middle_holds_still_and_the_readout_is_found() {
    // README.md gives what the corners keep.
    for (degrees, corners) in [(70.0, 0.2), (100.0, 0.4)] {
        for speed in [0.0, 20.0] {
            let clip =
                pan(Setup { lens: Some(degrees), readout: 0.7, ..USUAL }, 16.0, speed, leaves(1));
            let plan = clip.plan();
            let output = render(&plan, &clip.frames);
            assert_eq!(clip.restarts(), []);
            assert!(clip.mean_jolt_left(&output, &MIDDLE) < 0.05);
            assert!((clip.mean_jolt_left(&output, &CORNERS) - corners).abs() < 0.02);
            assert!((0.6..0.8).contains(&plan.readout(0).unwrap()));
        }
    }
}

#[test]
fn a_lens_is_not_taken_for_a_rolling_shutter() {
    for degrees in [70.0, 100.0] {
        for speed in [0.0, 20.0] {
            let clip = pan(Setup { lens: Some(degrees), ..USUAL }, 16.0, speed, leaves(1));
            assert!(has_no_readout(&clip.plan()));
        }
    }
}

#[test]
fn a_fast_pan_is_followed_through_a_wide_lens() {
    assert!(pan(WIDE, 0.0, 40.0, leaves(1)).restarts().len() <= 5);
}

#[test]
fn a_smooth_pan_under_a_blank_sky_stays_smooth() {
    let (garden, top) = (leaves(1), WIDE.focal_length().unwrap() * 16f64.to_radians());
    let clip =
        pan(WIDE, 0.0, 40.0, |x, y, index| if y > top { garden(x, y, index) } else { 210.0 });
    let output = clip.steadied(15);
    assert!(worst(&clip.middle_jolts(&output)) < 5.0);
    assert!(clip.range(&output)[1] < 10.0);
}
