//! Films at 720p with a rolling shutter, and finds the place in the garden that a spot of the
//! output shows, without the library's help.

use super::jolts::{jolts, Place, CORNERS, HEIGHT, MIDDLE, WIDTH};
use super::on_every_core;
use super::passes::{render, survey};
use super::scenes::scatter;
use steadier::garden::{self, Camera};
use stet_steady::{Plan, Survey};

/// U counts columns and V counts rows, from these numbers, so that neither wraps near a spot.
const FIRST_MARKS: [usize; 2] = [96, 30];

pub struct Clip {
    pub frames: Vec<Vec<u8>>,
    readout: f64,
    path: Box<dyn Fn(f64) -> Camera>,
}

impl Clip {
    /// `scene` is given a spot in the garden and a frame's number, and returns the brightness
    /// there. The noise is 1.5 levels, and the color planes are rulers.
    pub fn film(
        count: usize,
        readout: f64,
        path: impl Fn(f64) -> Camera + Sync + 'static,
        scene: impl Fn(f64, f64, f64) -> f64 + Sync,
    ) -> Clip {
        let film = |index: usize| {
            let mut frame = garden::film_by_rows(
                &garden::format(WIDTH, HEIGHT),
                readout,
                |delay| path(index as f64 + delay),
                |x, y, part| if part == 0 { scene(x, y, index as f64) } else { 0.0 },
            );
            let (levels, colors) = frame.split_at_mut(WIDTH * HEIGHT);
            for (at, level) in levels.iter_mut().enumerate() {
                let speck: f64 = (1..=3).map(|seed| scatter(-seed, index as i64, at as i64)).sum();
                *level = (f64::from(*level) + 1.5 * speck + 0.5) as u8;
            }
            for (axis, plane) in colors.chunks_mut(WIDTH * HEIGHT / 4).enumerate() {
                for (at, mark) in plane.iter_mut().enumerate() {
                    *mark = ([at % (WIDTH / 2), at / (WIDTH / 2)][axis] + FIRST_MARKS[axis]) as u8;
                }
            }
            frame
        };
        Clip { frames: on_every_core(count, film), readout, path: Box::new(path) }
    }

    pub fn survey(&self) -> Survey {
        survey(&garden::format(WIDTH, HEIGHT), &self.frames).0
    }

    /// Returns the place in the garden that a spot shows, in what was made from frame `index`. The
    /// spot is given as shares of the width and the height.
    pub fn place(&self, index: usize, frame: &[u8], spot: Place) -> Place {
        let (width, height) = (WIDTH / 2, HEIGHT / 2);
        let pixel = [spot[0] * width as f64, spot[1] * height as f64].map(|at| at.round() as usize);
        let [x, y] = [0, 1].map(|axis| {
            let plane = &frame[WIDTH * HEIGHT + axis * width * height..];
            let rows = plane.chunks(width).skip(pixel[1] - 16).take(32);
            let marks = rows.flat_map(|row| &row[pixel[0] - 16..][..32]);
            let mark = marks.map(|&mark| f64::from(mark)).sum::<f64>() / (32.0 * 32.0);
            let wraps = (pixel[axis] + FIRST_MARKS[axis]) / 256;
            let source = mark + 256.0 * wraps as f64 - FIRST_MARKS[axis] as f64;
            2.0 * source + 1.0 - [WIDTH, HEIGHT][axis] as f64 / 2.0
        });
        let camera = (self.path)(index as f64 + self.readout * y / (HEIGHT - 1) as f64);
        let (sin, cos) = camera.roll.sin_cos();
        [camera.x + cos * x - sin * y, camera.y + sin * x + cos * y]
    }

    /// Returns the mean jolt at `spots`, in frames that were made from this clip's.
    pub fn jolt(&self, frames: &[Vec<u8>], spots: &[Place]) -> f64 {
        let total = spots.iter().map(|&spot| {
            let places = frames.iter().enumerate().map(|(at, frame)| self.place(at, frame, spot));
            jolts(&places.collect::<Vec<_>>()).iter().sum::<f64>()
        });
        total.sum::<f64>() / (spots.len() * (frames.len() - 2)) as f64
    }

    /// Returns the share of the source's jolt that's left in the middle, and at the corners.
    pub fn jolt_left(&self, plan: &Plan) -> (f64, f64) {
        let output = render(plan, &self.frames);
        let left = |spots| self.jolt(&output, spots) / self.jolt(&self.frames, spots);
        let (middle, corners) = (left(&MIDDLE), left(&CORNERS));
        println!("the middle keeps {middle:.3} of its jolt, and the corners {corners:.3}");
        (middle, corners)
    }
}
