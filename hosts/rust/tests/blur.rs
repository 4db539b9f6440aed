//! Films tremors with the shutter open for each frame's whole time, and measures the jolts that are
//! left in the output, without the library's help.

mod common;

use common::footage::{Footage, HEIGHT, USUAL, WIDTH};
use common::jolts::{worst, MIDDLE};
use common::paths::wave;
use steadier::garden::{self, Camera, Garden};

/// The camera stays within this many pixels of where it's aimed.
const MARGIN: usize = 64;

/// A frame is the mean of this many sharp pictures.
const MOMENTS: usize = 32;

/// Films two seconds of a tremor of up to `size` pixels, mostly at `hertz` across and down.
fn film(seed: u64, size: f64, hertz: [f64; 2]) -> Footage {
    let stride = WIDTH + 2 * MARGIN;
    let wide = garden::format(stride, HEIGHT + 2 * MARGIN);
    let scene = Garden::new(seed).film(&wide, Camera::default());

    // Each moment's picture is cut out of the wide one, at whole pixels.
    let corners = move |start: f64| {
        (0..MOMENTS).map(move |moment| {
            let time = start + moment as f64 / MOMENTS as f64;
            let x = 0.7 * wave(time, hertz[0], 0.0) + 0.3 * wave(time, 4.4, 1.0);
            let y = 0.7 * wave(time, hertz[1], 2.0) + 0.3 * wave(time, 7.1, 3.0);
            [x, y].map(|swing| (MARGIN as f64 + size * swing).round() as usize)
        })
    };
    let mean_camera = move |time| {
        let mean =
            |axis: usize| corners(time).map(|at| at[axis] as f64).sum::<f64>() / MOMENTS as f64;
        Camera { x: mean(0), y: mean(1), roll: 0.0 }
    };
    USUAL.record(mean_camera, |index| {
        let mut sums = vec![0; WIDTH * HEIGHT];
        for [x, y] in corners(index as f64) {
            for (row, levels) in sums.chunks_mut(WIDTH).zip(scene[y * stride + x..].chunks(stride))
            {
                row.iter_mut().zip(levels).for_each(|(sum, &level)| *sum += u16::from(level));
            }
        }
        sums.iter().map(|sum| (sum / MOMENTS as u16) as u8).collect()
    })
}

const RATES: [[f64; 2]; 5] = [[5.1, 6.3], [4.0, 8.0], [7.7, 4.3], [6.0, 5.0], [8.0, 7.0]];

#[test]
fn a_blurred_tremor_is_followed_throughout() {
    for (seed, hertz) in (1..).zip(RATES) {
        let clip = film(seed, 20.0, hertz);
        let output = clip.steadied(15);
        assert_eq!(clip.restarts(), []);
        assert!(clip.worst_jolt_left(&output) < 1.0 / 4.0);
        assert!(clip.mean_jolt_left(&output, &MIDDLE) < 1.0 / 10.0);
    }
}

#[test]
fn a_tremor_that_blurs_the_odd_frame_past_tracking_still_jolts_less() {
    for (seed, hertz) in (1..).zip(RATES) {
        let clip = film(seed, 30.0, hertz);
        let output = clip.steadied(15);
        assert!(clip.restarts().len() <= 5);
        assert!(clip.worst_jolt_left(&output) < 1.0);
        assert!(clip.mean_jolt_left(&output, &MIDDLE) < 1.0 / 5.0);
    }
}

/// This is the limit that README.md gives. The two sides of a restart are steadied apart, so where
/// they meet, the picture can jump further than the camera did.
#[test]
fn where_tracking_often_drops_out_the_large_jolts_are_all_at_restarts() {
    for (seed, hertz) in (1..).zip(RATES) {
        let clip = film(seed, 45.0, hertz);
        let (restarts, output) = (clip.restarts(), clip.steadied(15));
        assert!(restarts.len() >= 4, "this no longer tests dropouts, so film a harder shake");
        let worst_before = worst(&clip.middle_jolts(&clip.frames));
        for (index, &jolt) in clip.middle_jolts(&output).iter().enumerate() {
            let is_at_restart = restarts.contains(&index) || restarts.contains(&(index + 1));
            assert!(jolt < worst_before * if is_at_restart { 1.5 } else { 0.3 }, "{index}: {jolt}");
        }
        assert!(clip.mean_jolt_left(&output, &MIDDLE) < 2.0 / 3.0);
    }
}
