//! Films someone who walks past so close that they hide most of the garden, or all of it.

mod common;

use common::footage::{Footage, Setup, USUAL};
use common::jolts::MIDDLE;
use common::passes::render;
use common::paths::{panning, tremor_of};
use common::scenes::leaves;

/// A strip that's `share` of the picture wide comes in from the left after 10 frames, and crosses at
/// `speed` pixels a frame. The clip ends 10 frames after it has gone.
fn passer_by(setup: Setup, tremor: f64, share: f64, speed: f64) -> Footage {
    let (garden, coat, width) = (leaves(1), leaves(2), setup.size[0] as f64);
    let frames = 20 + ((1.0 + share) * width / speed).ceil() as usize;
    Setup { frames, ..setup }.film(tremor_of(tremor), |x, y, index| {
        let on_coat = x + width / 2.0 - speed * (index - 10.0);
        if (-share * width..0.0).contains(&on_coat) {
            coat(on_coat, y, index)
        } else {
            garden(x, y, index)
        }
    })
}

#[track_caller]
fn assert_still(clip: &Footage) {
    let plan = clip.plan();
    let (range, crop) = (clip.range(&render(&plan, &clip.frames)), plan.crop().unwrap());
    assert!(range.iter().all(|&pixels| pixels < 5.0) && crop < 1.0, "{range:?}, {crop}");
}

#[test]
fn a_passer_by_does_not_move_a_tripod() {
    for share in [0.75, 0.9, 1.2] {
        for speed in [20.0, 60.0] {
            assert_still(&passer_by(USUAL, 0.0, share, speed));
        }
    }
}

#[test]
fn a_passer_by_does_not_move_a_tripod_in_an_upright_clip() {
    assert_still(&passer_by(Setup { size: [720, 1280], ..USUAL }, 0.0, 0.7, 30.0));
}

#[test]
fn smoothing_restarts_when_the_garden_is_hidden_and_when_it_is_back() {
    let clip = passer_by(USUAL, 16.0, 0.9, 40.0);
    let output = clip.steadied(15);
    assert_eq!(clip.restarts().len(), 2);
    assert!(clip.range(&output).iter().all(|&pixels| pixels < 45.0));
    assert!(clip.mean_jolt_left(&output, &MIDDLE) < 1.0 / 3.0);
}

#[test]
fn a_passer_by_who_leaves_enough_of_the_garden_is_ignored() {
    for speed in [20.0, 60.0] {
        let clip = passer_by(USUAL, 0.0, 0.6, speed);
        assert_eq!((clip.restarts(), clip.out_by(1.0)), (vec![], vec![]));
    }
}

/// Only a band of the picture agrees on each motion, and not always the same one.
#[test]
fn a_violent_wobble_is_not_taken_for_a_passer_by() {
    let path = panning(tremor_of(30.0), 30.0);
    assert_eq!(Setup { readout: -1.0, ..USUAL }.film(path, leaves(1)).restarts(), []);
}
