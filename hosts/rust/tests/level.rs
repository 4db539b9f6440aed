//! Films with a crooked camera, and looks at how level the horizon comes out.

mod common;

use common::footage::{Footage, Setup, LONG, USUAL};
use common::jolts::{Place, MIDDLE};
use common::passes::{render, render_frame, restarts, survey};
use common::paths::tremor_of;
use common::scenes::{leaves, scatter};
use steadier::garden::{self, Camera, Garden};
use stet_steady::{Format, Pixels, Plan};

/// Holds a camera so that the horizon rises to the right by so many more degrees.
fn crooked(camera: Camera, degrees: f64) -> Camera {
    Camera { roll: camera.roll + degrees.to_radians(), ..camera }
}

/// Returns the degrees by which a line rises to the right.
fn rise(left: Place, right: Place) -> f64 {
    (left[1] - right[1]).atan2(right[0] - left[0]).to_degrees()
}

/// Only lamps are brighter than this.
const GLOW: f64 = 180.0;

/// The outer lamps are this share of the width from the middle one.
const SPACING: f64 = 0.3;

/// Films a garden from a tripod, with three lamps on its horizon that show in every plane.
fn film_lamps(format: &Format, seed: u64, degrees: f64, count: usize) -> Vec<Vec<u8>> {
    let (scene, spacing) = (Garden::new(seed), SPACING * format.width as f64);
    let still = garden::film(format, crooked(Camera::default(), degrees), |x, y, part| {
        let distance = (x - (x / spacing).round() * spacing).hypot(y);
        (0.7 * scene.color(x, y, part)).max(250.0 - 5.0 * distance)
    });
    let (levels, colors) = still.split_at((format.width * format.height) as usize);
    let (u, v) = colors.split_at(colors.len() / 2);
    let film = |index: usize| {
        let speck = |at: usize| 2.0 * scatter(1, index as i64, at as i64) + 0.5;
        let noisy = levels.iter().enumerate().map(|(at, &y)| (f64::from(y) + speck(at)) as u8);
        match format.pixels {
            Pixels::Gray => noisy.collect(),
            Pixels::Rgb => noisy.flat_map(|y| [y; 3]).collect(),
            Pixels::Rgba => noisy.flat_map(|y| [y; 4]).collect(),
            Pixels::I420 => noisy.chain(colors.iter().copied()).collect(),
            Pixels::Nv12 => noisy.chain(u.iter().zip(v).flat_map(|(&u, &v)| [u, v])).collect(),
        }
    };
    common::on_every_core(count, film)
}

/// Returns where the lamps are in each channel of a frame, in whole pixels from its middle.
fn lamps_in(format: &Format, frame: &[u8]) -> Vec<[Place; 3]> {
    let (width, height) = (format.width as usize, format.height as usize);
    let area = width * height;

    // A channel has a first byte, a step from one sample to the next, and a sample's side in pixels.
    let channels = match format.pixels {
        Pixels::Gray => vec![(0, 1, 1)],
        Pixels::Rgb => (0..3).map(|first| (first, 3, 1)).collect(),
        Pixels::Rgba => (0..4).map(|first| (first, 4, 1)).collect(),
        Pixels::I420 => vec![(0, 1, 1), (area, 1, 2), (area + area / 4, 1, 2)],
        Pixels::Nv12 => vec![(0, 1, 1), (area, 2, 2), (area + 1, 2, 2)],
    };
    let find = |(first, step, side): (usize, usize, usize)| {
        let samples = frame[first..].iter().step_by(step).take(area / (side * side));
        let from_middle = |at, length| (at * side) as f64 + (side as f64 - length as f64) / 2.0;
        let mut sums = [[0.0; 3]; 3];
        for (at, &level) in samples.enumerate().filter(|(_, &level)| f64::from(level) > GLOW) {
            let (column, row) = (at % (width / side), at / (width / side));
            let (sum, weight) = (&mut sums[3 * column * side / width], f64::from(level) - GLOW);
            sum[0] += weight * from_middle(column, width);
            sum[1] += weight * from_middle(row, height);
            sum[2] += weight;
        }
        sums.map(|[x, y, weight]| [x / weight, y / weight])
    };
    channels.into_iter().map(find).collect()
}

/// Checks that in every channel of every frame, the horizon rises by `degrees`, the middle lamp is
/// in the middle, and the picture is enlarged by what the crop says.
fn check_lamps(format: &Format, plan: &Plan, frames: &[Vec<u8>], degrees: f64) {
    let kept = 1.0 - plan.crop().unwrap() / 100.0;
    let size = kept / plan.level().unwrap().to_radians().cos();
    let lamps = |index| lamps_in(format, &render_frame(plan, index, &frames[index]));
    for channels in common::on_every_core(frames.len(), lamps) {
        for [left, middle, right] in channels {
            assert!((rise(left, right) - degrees).abs() < 0.05, "{left:?} {right:?}");
            assert!(middle[0].hypot(middle[1]) < 0.5, "{middle:?}");
            let apart = (right[0] - left[0]).hypot(right[1] - left[1]);
            assert!((size * apart - 2.0 * SPACING * format.width as f64).abs() < 0.3);
        }
    }
}

#[test]
fn a_tripod_is_turned_either_way_in_every_format() {
    for (width, height) in [(1280, 720), (720, 1280)] {
        for pixels in [Pixels::Gray, Pixels::Rgb, Pixels::Rgba, Pixels::I420, Pixels::Nv12] {
            let format = Format { pixels, ..garden::format(width, height) };
            let frames = film_lamps(&format, 1, 2.0, 120);
            let (survey, _) = survey(&format, &frames);
            for (level, degrees) in [(2.0, 0.0), (-2.0, 4.0)] {
                let plan = survey.plan_with_level(20, level, None).unwrap();
                assert!((5.8..5.9).contains(&plan.crop().unwrap()));
                check_lamps(&format, &plan, &frames, degrees);
            }
        }
    }
}

#[test]
fn the_steepest_horizon_is_levelled_as_far_as_the_allowance_lets_it_be() {
    let format = garden::format(1280, 720);
    let frames = film_lamps(&format, 1, -10.0, 120);
    let (survey, _) = survey(&format, &frames);
    for allowance in [24, 30] {
        let plan = survey.plan_with_level(allowance, -10.0, None).unwrap();
        assert!((23.85..23.95).contains(&plan.crop().unwrap()) && plan.level().unwrap() == -10.0);
        check_lamps(&format, &plan, &frames, 0.0);
    }

    let plan = survey.plan_with_level(10, -10.0, None).unwrap();
    assert!((9.95..=10.0).contains(&plan.crop().unwrap()));
    assert!((plan.level().unwrap() + 3.57).abs() < 0.01);
    check_lamps(&format, &plan, &frames, -6.43);
}

#[test]
fn every_shot_is_levelled_even_one_of_a_single_frame() {
    let format = garden::format(1280, 720);
    let shots =
        [(2, 60), (4, 1), (6, 60)].map(|(seed, count)| film_lamps(&format, seed, 2.0, count));
    for (frames, cuts) in [(&shots.concat(), vec![60, 61]), (&shots[1], vec![])] {
        let (survey, motions) = survey(&format, frames);
        assert_eq!(restarts(&motions), cuts);
        for readout in [None, Some(0.7)] {
            check_lamps(&format, &survey.plan_with_level(20, 2.0, readout).unwrap(), frames, 0.0);
        }
    }
}

#[test]
fn an_angle_has_to_be_a_number_from_minus_ten_to_ten() {
    let format = garden::format(1280, 720);
    let frames = film_lamps(&format, 1, 2.0, 3);
    let (survey, _) = survey(&format, &frames);
    for level in [10.01, -11.0, f64::INFINITY, f64::NAN] {
        assert!(survey.plan_with_level(20, level, None).is_err());
        assert!(survey.plan_with_level(20, level, Some(0.7)).is_err());
    }
    assert!(survey.plan_with_level(20, 2.0, Some(1.01)).is_err());
    assert!(survey.plan_with_level(101, 2.0, None).is_err());
    check_lamps(&format, &survey.plan_with_level(20, 2.0, None).unwrap(), &frames, 0.0);
}

/// Returns how many degrees the middle row of each frame is from the garden's horizon.
fn slopes(clip: &Footage, plan: &Plan) -> Vec<f64> {
    let output = render(plan, &clip.frames);
    let [left, right] = [[0.05, 0.5], [0.95, 0.5]].map(|spot| clip.places(&output, spot));
    left.into_iter().zip(right).map(|(left, right)| rise(left, right).abs()).collect()
}

#[test]
fn the_shake_goes_from_a_levelled_clip() {
    let clip = LONG.film(|time| crooked(tremor_of(16.0)(time), 2.0), leaves(1));
    let survey = &clip.survey;
    let plan = survey.plan_with_level(20, 2.0, None).unwrap();
    assert!(slopes(&clip, &plan).iter().all(|&slope| slope < 0.1));
    let (middle, corners) = clip.middle_and_corners(&plan);
    assert!(middle < 0.02 && corners < 0.02 && plan.crop().unwrap() < 12.5);

    // With too little border for both, it's the turn that gives way.
    for (allowance, least) in [(6, 0.05), (8, 0.7), (10, 1.4)] {
        let plan = survey.plan_with_level(allowance, 2.0, None).unwrap();
        let left = 2.0 - plan.level().unwrap();
        assert!(left < 2.0 - least && plan.crop().unwrap() <= allowance as f64);
        assert!(slopes(&clip, &plan).iter().all(|&slope| (slope - left).abs() < 0.1));
        let (middle, corners) = clip.middle_and_corners(&plan);
        assert!(middle < 0.02 && corners < 0.02);
    }

    let plain = render(&survey.plan(20).unwrap(), &clip.frames);
    assert!(render(&survey.plan_with_level(20, 0.0, None).unwrap(), &clip.frames) == plain);
}

#[test]
fn the_wobble_goes_from_a_levelled_clip() {
    let clip =
        Setup { readout: 0.7, ..LONG }.film(|time| crooked(tremor_of(16.0)(time), 2.0), leaves(1));
    let survey = &clip.survey;
    let worked_out = survey.plan(20).unwrap().readout(0).unwrap();
    for given in [None, Some(0.7)] {
        let plan = survey.plan_with_level(20, 2.0, given).unwrap();
        assert_eq!(plan.readout(0).unwrap(), given.unwrap_or(worked_out));
        let (middle, corners) = clip.middle_and_corners(&plan);
        assert!(middle < 0.05 && corners < 0.1);
        assert!(slopes(&clip, &plan).iter().sum::<f64>() / 120.0 < 0.1);
    }

    // With too little border for both, it's the turn that gives way.
    for allowance in [10, 12] {
        let plan = survey.plan_with_level(allowance, 2.0, None).unwrap();
        let (middle, corners) = clip.middle_and_corners(&plan);
        assert!((0.3..2.0).contains(&plan.level().unwrap()) && middle < 0.05 && corners < 0.1);
    }
}

#[test]
fn a_pan_along_the_horizon_stays() {
    let pan = |time| crooked(Camera { x: 20.0 * time, ..Camera::default() }, 2.0);
    let clip = LONG.film(pan, leaves(1));
    let survey = &clip.survey;
    let plan = survey.plan_with_level(20, 2.0, None).unwrap();
    assert!(slopes(&clip, &plan).iter().all(|&slope| slope < 0.05));

    let [plain, levelled] = [survey.plan(20).unwrap(), plan]
        .map(|plan| clip.places(&render(&plan, &clip.frames), MIDDLE[0]));
    assert!(levelled.iter().all(|aim| (aim[1] - levelled[0][1]).abs() < 1.0));
    let distance = |aims: &[Place]| aims[119][0] - aims[0][0];
    assert!((distance(&levelled) / distance(&plain) - 1.0).abs() < 0.01);
}

/// README.md gives this limit.
#[test]
fn a_fast_pan_that_starts_at_once_lessens_the_turn() {
    for (speed, turns) in [(20.0, 2.0..=2.0), (40.0, 1.0..=1.2)] {
        let pan = move |time: f64| Camera {
            x: speed * (time.clamp(60.0, 90.0) - 60.0),
            ..Camera::default()
        };
        let clip =
            Setup { frames: 150, ..USUAL }.film(move |time| crooked(pan(time), 2.0), leaves(1));
        let turn = clip.survey.plan_with_level(10, 2.0, None).unwrap().level().unwrap();
        assert!(turns.contains(&turn), "{turn}");
    }
}

/// A turned row crosses many of the source's, and only its two ends are placed by the bend.
#[test]
fn the_middle_holds_still_at_the_steepest_angle() {
    let clip = Setup { frames: 60, readout: 0.7, ..LONG }
        .film(|time| crooked(tremor_of(16.0)(time), 10.0), leaves(1));
    let plan = clip.survey.plan_with_level(40, 10.0, None).unwrap();
    let left = clip.mean_jolt_left(&render(&plan, &clip.frames), &MIDDLE);
    assert!(plan.level().unwrap() == 10.0 && left < 0.05, "{left}");
}
