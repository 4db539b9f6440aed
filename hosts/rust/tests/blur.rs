//! Films tremors with the shutter open for each frame's whole time, and measures the jolts that are
//! left in the output, without the library's help.

mod common;

use common::jolts::{aim, jolts, rulers, worst, Place, HEIGHT, WIDTH};
use std::f64::consts::TAU;
use steadier::garden::{self, Camera, Garden};
use stet_steady::Survey;

const FRAMES: usize = 60;

/// The camera stays within this many pixels of where it's aimed.
const MARGIN: usize = 64;

/// A frame is the mean of this many sharp pictures.
const MOMENTS: usize = 32;

struct Frame {
    bytes: Vec<u8>,
    /// Where the camera was, on average, while the shutter was open.
    camera: Place,
}

/// Films two seconds of a tremor of up to `size` pixels, mostly at `hertz` across and down.
fn film(seed: u64, size: f64, hertz: [f64; 2]) -> Vec<Frame> {
    let stride = WIDTH + 2 * MARGIN;
    let wide = garden::format(stride, HEIGHT + 2 * MARGIN);
    let scene = Garden::new(seed).film(&wide, Camera::default());
    let corner = |seconds: f64| {
        let wave = |hertz: f64, phase: f64| (TAU * hertz * seconds + phase).sin();
        let x = 0.7 * wave(hertz[0], 0.0) + 0.3 * wave(4.4, 1.0);
        let y = 0.7 * wave(hertz[1], 2.0) + 0.3 * wave(7.1, 3.0);
        [x, y].map(|swing| (MARGIN as f64 + size * swing).round() as usize)
    };

    let frame = |index: usize| {
        let (mut sums, mut camera) = (vec![0; WIDTH * HEIGHT], [0.0; 2]);
        for moment in index * MOMENTS..(index + 1) * MOMENTS {
            let [x, y] = corner(moment as f64 / MOMENTS as f64 / 30.0);
            camera = [camera[0] + x as f64, camera[1] + y as f64];
            for (row, levels) in sums.chunks_mut(WIDTH).zip(scene[y * stride + x..].chunks(stride))
            {
                row.iter_mut().zip(levels).for_each(|(sum, &level)| *sum += u16::from(level));
            }
        }
        let levels = sums.iter().map(|sum| (sum / MOMENTS as u16) as u8);
        Frame {
            bytes: levels.chain(rulers()).collect(),
            camera: camera.map(|sum| sum / MOMENTS as f64),
        }
    };
    (0..FRAMES).map(frame).collect()
}

struct Outcome {
    /// The frames at which smoothing restarted, apart from the first.
    restarts: Vec<usize>,
    before: Vec<f64>,
    after: Vec<f64>,
}

fn steady(clip: &[Frame]) -> Outcome {
    let mut survey = Survey::new(&garden::format(WIDTH, HEIGHT)).unwrap();
    let is_lost = |&index: &usize| survey.add(&clip[index].bytes).unwrap().motion.is_none();
    let restarts: Vec<_> = (0..clip.len()).filter(is_lost).skip(1).collect();

    let (plan, mut output) = (survey.plan(15).unwrap(), clip[0].bytes.clone());
    assert!(common::passes::has_no_readout(&plan));
    let (mut shaky, mut steadied) = (vec![], vec![]);
    for (index, frame) in clip.iter().enumerate() {
        plan.render(index, &frame.bytes, &mut output).unwrap();
        shaky.push(aim(frame.camera, &frame.bytes));
        steadied.push(aim(frame.camera, &output));
    }

    let (before, after) = (jolts(&shaky), jolts(&steadied));
    println!("restarts: {restarts:?}, jolt: {:.1} to {:.1}", worst(&before), worst(&after));
    Outcome { restarts, before, after }
}

const RATES: [[f64; 2]; 5] = [[5.1, 6.3], [4.0, 8.0], [7.7, 4.3], [6.0, 5.0], [8.0, 7.0]];

#[test]
fn a_blurred_tremor_is_followed_throughout() {
    for (seed, hertz) in (1..).zip(RATES) {
        let Outcome { restarts, before, after } = steady(&film(seed, 20.0, hertz));
        assert_eq!(restarts, []);
        assert!(worst(&after) < worst(&before) / 4.0);
        assert!(after.iter().sum::<f64>() < before.iter().sum::<f64>() / 10.0);
    }
}

#[test]
fn a_tremor_that_blurs_the_odd_frame_past_tracking_still_jolts_less() {
    for (seed, hertz) in (1..).zip(RATES) {
        let Outcome { restarts, before, after } = steady(&film(seed, 30.0, hertz));
        assert!(restarts.len() <= 5);
        assert!(worst(&after) < worst(&before));
        assert!(after.iter().sum::<f64>() < before.iter().sum::<f64>() / 5.0);
    }
}

/// This is the limit that README.md gives. The two sides of a restart are steadied apart, so where
/// they meet, the picture can jump further than the camera did.
#[test]
fn where_tracking_often_drops_out_the_large_jolts_are_all_at_restarts() {
    for (seed, hertz) in (1..).zip(RATES) {
        let Outcome { restarts, before, after } = steady(&film(seed, 45.0, hertz));
        assert!(restarts.len() >= 4, "this no longer tests dropouts, so film a harder shake");
        for (index, &jolt) in after.iter().enumerate() {
            let is_at_restart = restarts.contains(&index) || restarts.contains(&(index + 1));
            assert!(
                jolt < worst(&before) * if is_at_restart { 1.5 } else { 0.3 },
                "{index}: {jolt}"
            );
        }
        assert!(after.iter().sum::<f64>() < before.iter().sum::<f64>() * 2.0 / 3.0);
    }
}
