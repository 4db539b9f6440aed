//! Straightens frames, rightly or wrongly, and reads from them how much border they lost.

mod common;

use common::footage::{Footage, Setup, HEIGHT, LONG, WIDTH};
use common::passes::{render, restarts, survey, Frames};
use common::paths::tremor_of;
use common::scenes::leaves;
use steadier::garden::{self, Camera};
use stet_steady::{Format, Pixels};

/// Returns a plane in which each sample is 1 more than its distance from the nearer of two opposite
/// edges, or 255. Those are the left and right edges for an `axis` of 0.
fn margins(size: [usize; 2], axis: usize) -> Vec<u8> {
    let place = |at: usize| [at % size[0], at / size[0]][axis];
    let distance = |at| place(at).min(size[axis] - 1 - place(at));
    (0..size[0] * size[1]).map(|at| (distance(at) + 1).min(255) as u8).collect()
}

/// Returns what's lost at the two ends of each row or column of a plane that had `margins`.
fn losses(plane: &[u8], size: [usize; 2], axis: usize) -> Vec<[usize; 2]> {
    let (step, next) = [(1, size[0]), (size[0], 1)][axis];
    let ends = |line: usize| {
        [(0, 1), (size[axis] - 1, -1)].map(|(end, inward): (usize, isize)| {
            let mark = |depth| plane[line * next + end.wrapping_add_signed(inward * depth) * step];
            // A black border would be 0, a wrapped row would turn back, and a smear would stand still.
            assert!(mark(0) >= 1 && (0..8).all(|at| mark(at + 2) > mark(at)));
            usize::from(mark(0) - 1)
        })
    };
    (0..size[1 - axis]).map(ends).collect()
}

/// Returns the largest percentage that's lost along any row or column, less a pixel for rounding.
fn worst_loss(losses: &[[usize; 2]], length: usize) -> f64 {
    let most = losses.iter().map(|ends| ends[0] + ends[1]).max().unwrap();
    100.0 * (most as f64 - 1.0) / (length - 1) as f64
}

/// Returns the crop, and the frames that come out.
fn straighten(
    pixels: Pixels,
    frames: &Frames,
    allowance: i64,
    level: f64,
    readout: f64,
) -> (f64, Frames) {
    let (survey, motions) = survey(&Format { pixels, ..garden::format(WIDTH, HEIGHT) }, frames);
    assert_eq!(restarts(&motions), []);
    let plan = survey.plan_with_level(allowance, level, Some(readout)).unwrap();
    (plan.crop().unwrap(), render(&plan, frames))
}

fn convert(clip: &Footage, layout: impl Fn(&[u8]) -> Vec<u8>) -> Frames {
    clip.frames.iter().map(|frame| layout(&frame[..WIDTH * HEIGHT])).collect()
}

fn channel(bytes: &[u8], first: usize, channels: usize) -> Vec<u8> {
    bytes[first..].iter().step_by(channels).copied().collect()
}

/// Returns an RGBA clip whose alpha, which isn't tracked, has the margins along one axis.
fn with_margins(clip: &Footage, axis: usize) -> Frames {
    let marks = margins([WIDTH, HEIGHT], axis);
    convert(clip, |levels| levels.iter().zip(&marks).flat_map(|(&y, &a)| [y, y, y, a]).collect())
}

#[test]
fn the_crop_is_what_is_lost_and_no_more_than_is_needed() {
    let clip = Setup { frames: 40, readout: 0.7, ..LONG }.film(tremor_of(16.0), leaves(1));
    assert!(checked_crop(&clip, 20, 0.0) < 9.0);
    assert!(checked_crop(&clip, 20, 2.0) < 14.0);
    assert!(checked_crop(&clip, 40, -10.0) < 31.0);
    assert!(checked_crop(&clip, 12, 10.0) <= 12.0);
}

/// Returns the crop, having checked that it's what the frames lose, and that one touches an edge.
fn checked_crop(clip: &Footage, allowance: i64, level: f64) -> f64 {
    let (mut crop, mut worst, mut least) = (0.0, 0.0f64, usize::MAX);
    for axis in [0, 1] {
        let output;
        (crop, output) = straighten(Pixels::Rgba, &with_margins(clip, axis), allowance, level, 0.7);
        for frame in output {
            let lost = losses(&channel(&frame, 3, 4), [WIDTH, HEIGHT], axis);
            worst = worst.max(worst_loss(&lost, [WIDTH, HEIGHT][axis]));
            least = least.min(*lost.iter().flatten().min().unwrap());
        }
    }
    assert!(worst <= crop && crop < worst + 0.3, "{worst} against {crop}");
    assert_eq!(least, 0);
    crop
}

#[test]
fn a_fast_pan_up_or_down_keeps_to_the_allowance_in_every_format() {
    let down: fn(f64) -> Camera = |time| Camera { x: 0.0, y: 60.0 * time, roll: 0.0 };
    let up: fn(f64) -> Camera = |time| Camera { x: 0.0, y: -60.0 * time, roll: 0.0 };
    let (whole, half) = ([WIDTH, HEIGHT], [WIDTH / 2, HEIGHT / 2]);
    let (u, v) = (margins(half, 0), margins(half, 1));
    let uv: Vec<_> = u.iter().zip(&v).flat_map(|(&u, &v)| [u, v]).collect();
    for (path, readout) in [(down, 1.0), (down, -1.0), (up, 1.0), (up, -1.0)] {
        let clip = Setup { frames: 12, readout: 0.7, ..LONG }.film(path, leaves(1));
        let check = |plane: &[u8], size: [usize; 2], axis: usize| {
            assert!(worst_loss(&losses(plane, size, axis), size[axis]) <= 5.0);
        };
        let run = |pixels, frames: Frames| {
            let (crop, output) = straighten(pixels, &frames, 5, 0.0, readout);
            assert!(4.9 < crop && crop <= 5.0, "{crop}");
            output
        };

        // The other formats have no channel to spare, but have to show the same picture as these.
        let gray = run(Pixels::Gray, convert(&clip, |levels| levels.to_vec()));
        for axis in [0, 1] {
            for (frame, levels) in run(Pixels::Rgba, with_margins(&clip, axis)).iter().zip(&gray) {
                check(&channel(frame, 3, 4), whole, axis);
                assert!(channel(frame, 0, 4) == *levels);
            }
        }
        let tripled = |levels: &[u8]| levels.iter().flat_map(|&y| [y; 3]).collect::<Vec<_>>();
        let rgb = run(Pixels::Rgb, convert(&clip, tripled));
        assert!(rgb.iter().zip(&gray).all(|(frame, levels)| *frame == tripled(levels)));

        let i420 = run(Pixels::I420, convert(&clip, |levels| [levels, &u, &v].concat()));
        let nv12 = run(Pixels::Nv12, convert(&clip, |levels| [levels, &uv].concat()));
        for ((planar, interleaved), levels) in i420.iter().zip(&nv12).zip(&gray) {
            let colors = [0, 1].map(|axis| channel(&interleaved[levels.len()..], axis, 2));
            [0, 1].into_iter().for_each(|axis| check(&colors[axis], half, axis));
            assert!(interleaved.starts_with(levels));
            assert!(*planar == [&levels[..], &colors[0], &colors[1]].concat());
        }
    }
}
