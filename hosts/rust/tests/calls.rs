//! Checks what the calls promise a caller, on a short and easy clip.

mod common;

use common::passes::{render, survey, Frames};
use steadier::garden::{self, Camera, Garden};
use stet_steady::{Format, Pixels, Survey};

fn cameras() -> impl Iterator<Item = Camera> {
    (0..40).map(|index| Camera::trembling(f64::from(index) / 30.0, 4.0))
}

fn clip() -> (Format, Frames) {
    let (scene, format) = (Garden::new(1), garden::format(320, 180));
    (format, cameras().map(|camera| scene.film(&format, camera)).collect())
}

#[test]
fn a_plan_in_the_middle_of_a_survey_is_of_the_frames_so_far_and_changes_no_later_one() {
    let (format, frames) = clip();
    let (mut growing, _) = survey(&format, &frames[..20]);
    let early = growing.plan(10).unwrap();
    for frame in &frames[20..] {
        growing.add(frame).unwrap();
    }

    for (plan, count) in [(early, 20), (growing.plan(10).unwrap(), 40)] {
        let frames = &frames[..count];
        let alone = survey(&format, frames).0.plan(10).unwrap();
        assert_eq!(plan.frame_count().unwrap(), count);
        assert!(render(&plan, frames) == render(&alone, frames));
    }
}

#[test]
fn a_refusal_says_what_is_wrong() {
    let (format, frames) = clip();
    let (mut survey, _) = survey(&format, &frames[..20]);
    let short = survey.add(&frames[20][1..]).unwrap_err();
    assert_eq!(short.to_string(), "a frame has 86400 bytes, but this buffer has 86399");

    let (plan, mut output) = (survey.plan(10).unwrap(), frames[0].clone());
    let mut refusal =
        |index, source| plan.render(index, source, &mut output).unwrap_err().to_string();
    assert_eq!(refusal(20, &frames[20]), "the clip has no frame 20");
    assert_eq!(plan.readout(20).unwrap_err().to_string(), "the clip has no frame 20");
    assert_eq!(refusal(1, &frames[0]), "frame 1 isn't the one that was measured");
}

#[test]
fn swapping_red_and_blue_changes_no_measurement_and_only_swaps_them_in_the_output() {
    let (scene, i420) = (Garden::new(1), garden::format(320, 180));
    let film = |camera| {
        let [y, u, v] =
            [0, 1, 2].map(|part| garden::film(&i420, camera, |x, y, _| scene.color(x, y, part)));
        (0..320 * 180).flat_map(|at| [y[at], u[at], v[at]]).collect()
    };
    let swapped = |frames: &Frames| -> Frames {
        let swap = |frame: &Vec<u8>| frame.chunks(3).flat_map(|it| [it[2], it[1], it[0]]).collect();
        frames.iter().map(swap).collect()
    };
    let steady = |frames: &Frames| {
        let mut survey = Survey::new(&Format { pixels: Pixels::Rgb, ..i420 }).unwrap();
        let measurements = Vec::from_iter(frames.iter().map(|frame| survey.add(frame).unwrap()));
        (measurements, render(&survey.plan(10).unwrap(), frames))
    };

    let frames = cameras().map(film).collect();
    let (rgb, bgr) = (steady(&frames), steady(&swapped(&frames)));
    assert_eq!(rgb.0, bgr.0);
    assert!(rgb.1 != frames && swapped(&rgb.1) == bgr.1);
}
