//! Films with a rolling shutter, and looks at how straight and how still the frames come out.

mod common;

use common::footage::{Footage, Setup, HEIGHT, LONG, USUAL, WIDTH};
use common::jolts::{worst, CORNERS, MIDDLE};
use common::passes::{render, survey};
use common::paths::tremor_of;
use common::rulers::source_of;
use common::scenes::leaves;
use steadier::garden::{self, Camera, Garden};

/// Returns a garden that a dog of 440 by 320 pixels crosses, at 10 pixels a frame.
fn dog() -> impl Fn(f64, f64, f64) -> f64 {
    let (garden, coat) = (Garden::new(1), Garden::new(2));
    move |x, y, index| {
        let (x_in_dog, y_in_dog) = (x + 600.0 - 10.0 * index, y - 80.0);
        if x_in_dog.abs() < 220.0 && y_in_dog.abs() < 160.0 {
            coat.color(x_in_dog, y_in_dog, 0)
        } else {
            garden.color(x, y, 0)
        }
    }
}

/// Returns a hedge in the bottom 22% of the picture, under a blank sky.
fn hedge() -> impl Fn(f64, f64, f64) -> f64 {
    let garden = Garden::new(1);
    move |x, y, _| if y > 0.28 * HEIGHT as f64 { garden.color(x, y, 0) } else { 220.0 }
}

/// Returns the FNV-1a hash of all the frames' bytes.
fn digest(frames: &[Vec<u8>]) -> u64 {
    let mix = |hash: u64, &byte: &u8| (hash ^ u64::from(byte)).wrapping_mul(0x100_0000_01b3);
    frames.iter().flatten().fold(0xcbf2_9ce4_8422_2325, mix)
}

/// Rounds a scene to whole levels, before any noise is added.
fn rounded(scene: impl Fn(f64, f64, f64) -> f64) -> impl Fn(f64, f64, f64) -> f64 {
    move |x, y, index| (scene(x, y, index) + 0.5).floor()
}

/// The digests are from before frames could be straightened or levelled, and are of rounded scenes.
#[test]
fn a_clip_without_wobble_is_only_steadied() {
    let check = |clip: Footage, crop: f64, bytes: u64| {
        let plan = clip.survey.plan(10).unwrap();
        assert_eq!(plan.readout(0).unwrap(), 0.0);
        assert_eq!((plan.crop().unwrap(), digest(&render(&plan, &clip.frames))), (crop, bytes));
    };
    check(LONG.film(tremor_of(16.0), rounded(leaves(1))), 5.7456394089342, 0x258d_07b2_50d2_699f);
    check(LONG.film(tremor_of(16.0), rounded(dog())), 5.7464789599595, 0x006d_4294_0876_bd1d);
    let tripod = Setup { readout: 0.7, ..LONG }.film(|_| Camera::default(), rounded(leaves(1)));
    check(tripod, 0.000937962728231323, 0x9f94_7878_57aa_73a0);
}

#[test]
fn straightening_holds_the_corners_still() {
    for readout in [0.3, 0.7, -0.7] {
        let clip = Setup { readout, ..LONG }.film(tremor_of(16.0), leaves(1));
        for spots in [&MIDDLE[..], &CORNERS] {
            assert!((21.0..24.0).contains(&clip.mean_jolt(&clip.frames, spots)));
        }

        let survey = &clip.survey;
        let (middle, corners) =
            clip.middle_and_corners(&survey.plan_with_readout(10, 0.0).unwrap());
        assert!(middle < 0.05 && corners > 0.5 * readout.abs());

        for plan in [survey.plan(10).unwrap(), survey.plan_with_readout(10, readout).unwrap()] {
            assert!((plan.readout(0).unwrap() - readout).abs() < 0.1);
            let (middle, corners) = clip.middle_and_corners(&plan);
            assert!(middle < 0.05 && corners < 0.1);
        }
    }
}

/// README.md gives this limit.
#[test]
fn at_60_frames_a_second_a_readout_takes_a_tremor_of_4_pixels() {
    let setup = Setup { frames: 120, frames_per_second: 60.0, readout: 0.7, ..USUAL };
    for (size, readouts) in [(4.0, 0.6..=0.8), (2.0, 0.0..=0.0)] {
        let clip = setup.film(move |time| tremor_of(size)(time / 2.0), leaves(1));
        let readout = clip.plan().readout(0).unwrap();
        assert!(readouts.contains(&readout), "{readout}");
    }
}

#[test]
fn a_dog_does_not_bend_the_garden() {
    let clip = Setup { readout: 0.7, ..LONG }.film(tremor_of(16.0), dog());
    let plan = clip.survey.plan(10).unwrap();
    assert!(
        (plan.readout(0).unwrap() - 0.7).abs() < 0.1 && clip.middle_and_corners(&plan).1 < 0.125
    );
}

#[test]
fn each_shot_has_its_own_readout() {
    let (first, last) = (
        Setup { frames: 60, readout: 0.7, ..LONG }.film(tremor_of(16.0), leaves(1)),
        Setup { frames: 60, ..LONG }.film(tremor_of(16.0), leaves(2)),
    );
    let blank = Setup { frames: 1, ..LONG }.film(tremor_of(16.0), |_, _, _| 16.0);
    let frames = [&first.frames[..], &blank.frames, &last.frames].concat();
    let survey = survey(&garden::format(WIDTH, HEIGHT), &frames).0;
    let plan = survey.plan(10).unwrap();
    let alone = [&first, &last].map(|shot| shot.survey.plan(10).unwrap().readout(0).unwrap());
    assert!((alone[0] - 0.7).abs() < 0.1 && alone[1] == 0.0);
    for index in 0..121 {
        assert_eq!(plan.readout(index).unwrap(), if index < 60 { alone[0] } else { 0.0 });
    }

    // What's only shifted, rolled and zoomed keeps its right angles and its proportions.
    let skews = render(&plan, &frames).into_iter().map(|frame| {
        let [a, b, c, _] = CORNERS.map(|spot| source_of(LONG.size, &frame, spot));
        let (across, down) = ([b[0] - a[0], b[1] - a[1]], [c[0] - a[0], c[1] - a[1]]);
        (down[0] + across[1] * 9.0 / 16.0).hypot(down[1] - across[0] * 9.0 / 16.0)
    });
    let skews: Vec<_> = skews.collect();
    assert!(worst(&skews[..60]) > 10.0 && worst(&skews[60..]) < 0.5, "{skews:?}");
}

#[test]
fn the_tremor_has_the_border_before_its_wobble() {
    let clip = Setup { readout: 0.7, ..LONG }.film(tremor_of(16.0), leaves(1));
    let survey = &clip.survey;
    for allowance in [1, 3, 5] {
        let [steadied, both] = [0.0, 0.7].map(|readout| {
            let plan = survey.plan_with_readout(allowance, readout).unwrap();
            assert!(plan.crop().unwrap() <= allowance as f64);
            clip.middle_and_corners(&plan)
        });
        assert!(both.0 <= 1.1 * steadied.0 && both.1 <= steadied.1);
    }

    let plan = survey.plan_with_readout(0, 0.7).unwrap();
    assert!(plan.crop().unwrap() == 0.0 && render(&plan, &clip.frames) == clip.frames);
}

/// The path already follows the hedge's own moment, so straightening mustn't move it a second time.
#[test]
fn a_hedge_under_a_blank_sky_is_not_bent() {
    let plan = LONG.film(tremor_of(16.0), hedge()).survey.plan(10).unwrap();
    assert_eq!(plan.readout(0).unwrap(), 0.0);

    let clip = Setup { readout: 0.7, ..LONG }.film(tremor_of(16.0), hedge());
    let survey = &clip.survey;
    let jolt = |plan| {
        clip.mean_jolt(&render(&plan, &clip.frames), &[[0.05, 0.9], [0.5, 0.9], [0.95, 0.9]])
    };
    let steadied = jolt(survey.plan_with_readout(10, 0.0).unwrap());
    assert!(jolt(survey.plan_with_readout(10, 0.7).unwrap()) < steadied / 2.0);
    assert!(jolt(survey.plan(10).unwrap()) <= steadied);
}

/// Returns the middle of the bright post in one row of a frame.
fn post_in(frame: &[u8], row: usize) -> f64 {
    let levels = frame[row * WIDTH..][..WIDTH].iter().enumerate();
    let post: Vec<_> = levels.filter(|(_, &level)| level > 240).map(|(x, _)| x as f64).collect();
    post.iter().sum::<f64>() / post.len() as f64
}

#[test]
fn a_steady_pan_leans_unless_the_readout_is_given() {
    // There's a post every 1,000 pixels, and each frame is painted with just the nearest.
    let garden = leaves(1);
    let scene = |x: f64, y, index: f64| {
        let post = 1000.0 * (index / 50.0).round();
        if (x - post).abs() < 4.0 {
            250.0
        } else {
            garden(x, y, index)
        }
    };
    let clip = Setup { readout: 0.7, ..LONG }
        .film(|time| Camera { x: 20.0 * time, y: 0.0, roll: 0.0 }, scene);
    let survey = &clip.survey;
    let (plain, given) = (survey.plan(10).unwrap(), survey.plan_with_readout(10, 0.7).unwrap());
    assert_eq!((plain.readout(60).unwrap(), given.readout(60).unwrap()), (0.0, 0.7));
    assert!((1.0..1.5).contains(&given.crop().unwrap()));

    let [before, after] = [(plain, 14.0), (given, 0.0)].map(|(plan, lean)| {
        let output = render(&plan, &clip.frames);
        for frame in &output {
            assert!((post_in(frame, 0) - post_in(frame, HEIGHT - 1) - lean).abs() < 1.5);
        }
        let places = clip.places(&output, MIDDLE[0]);
        places[119][0] - places[0][0]
    });
    assert!((after - before).abs() < 1.0 && (after - 20.0 * 119.0).abs() < 1.0);
}

#[test]
fn a_readout_has_to_be_a_number_from_minus_one_to_one() {
    let survey = Setup { frames: 1, ..LONG }.film(tremor_of(16.0), leaves(1)).survey;
    for readout in [1.01, -1.01, f64::NAN, f64::INFINITY] {
        assert!(survey.plan_with_readout(10, readout).is_err());
    }
    for readout in [-1.0, 0.05, 1.0] {
        let plan = survey.plan_with_readout(10, readout).unwrap();
        assert!(plan.readout(0).unwrap() == readout && plan.readout(1).is_err());
    }
}
