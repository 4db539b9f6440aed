//! Films at any size, through any lens and with any noise, and says what steadying made of that.

use super::jolts::{jolts, Place};
use super::on_every_core;
use super::passes::{restarts, survey};
use super::scenes::scatter;
use steadier::garden::{self, Camera};
use stet_steady::{Motion, Plan, Survey};

#[derive(Clone, Copy, Debug)]
pub struct Setup {
    pub size: [usize; 2],
    pub frames: usize,
    pub readout: f64,
    /// The noise is even, and up to this many levels either way.
    pub noise: f64,
    /// How many degrees wide the lens is, if the camera turns in place with the scene wrapped around
    /// it. Otherwise it slides over a flat scene.
    pub lens: Option<f64>,
}

pub const USUAL: Setup =
    Setup { size: [1280, 720], frames: 60, readout: 0.0, noise: 2.0, lens: None };

impl Setup {
    /// The pixels that the middle of the picture moves by, for each radian that the camera turns.
    pub fn focal_length(&self) -> Option<f64> {
        Some(self.size[0] as f64 / 2.0 / (self.lens? / 2.0).to_radians().tan())
    }

    /// Returns what tells the place in the scene for each spot in row `y` of frame `index`. Both are
    /// measured from the middle.
    fn row(&self, path: impl Fn(f64) -> Camera, index: usize, y: f64) -> impl Fn(f64) -> Place {
        let camera = path(index as f64 + self.readout * y / (self.size[1] - 1) as f64);
        let (sin, cos) = camera.roll.sin_cos();
        let lens = self.focal_length().map(|length| (length, (camera.y / length).sin_cos()));
        move |x| {
            let (x, y) = (cos * x - sin * y, sin * x + cos * y);
            let Some((length, (sin, cos))) = lens else { return [camera.x + x, camera.y + y] };
            let (y, z) = (cos * y + sin * length, cos * length - sin * y);
            [camera.x + length * (x / z).atan(), length * (y / (x * x + z * z).sqrt()).atan()]
        }
    }

    /// U counts columns and V counts rows. Neither wraps near the middle, or at 720p near a corner.
    fn first_mark(&self, axis: usize) -> usize {
        match self.size[axis] {
            1280 => 96,
            720 => 30,
            side => 128 + 256 - side / 4 % 256,
        }
    }

    /// `scene` is given a place and a frame's number, and returns the brightness there.
    pub fn film(
        self,
        path: impl Fn(f64) -> Camera + Sync + 'static,
        scene: impl Fn(f64, f64, f64) -> f64 + Sync,
    ) -> Footage {
        let [width, height] = self.size;
        let film = |index: usize| {
            let mut frame = Vec::with_capacity(width * height * 3 / 2);
            for row in 0..height {
                let place = self.row(&path, index, row as f64 - (height - 1) as f64 / 2.0);
                frame.extend((0..width).map(|column| {
                    let [x, y] = place(column as f64 - (width - 1) as f64 / 2.0);
                    let speck = scatter(-1, 4 * index as i64, (row * width + column) as i64);
                    (scene(x, y, index as f64) + self.noise * speck + 0.5) as u8
                }));
            }
            for axis in [0, 1] {
                let mark = |at| [at % (width / 2), at / (width / 2)][axis] + self.first_mark(axis);

                // The output's marks are rounded, and this lets their mean show less than a pixel.
                let dither = |at| (4.0 * scatter(-2, 0, at as i64)).round() as i8;
                let dithered = |at| (mark(at) as u8).wrapping_add_signed(dither(at));
                frame.extend((0..width * height / 4).map(dithered));
            }
            frame
        };
        let frames = on_every_core(self.frames, film);

        let (survey, motions) = survey(&garden::format(width, height), &frames);
        Footage { setup: self, path: Box::new(path), frames, motions, survey }
    }
}

/// A clip that has been filmed and measured.
pub struct Footage {
    setup: Setup,
    path: Box<dyn Fn(f64) -> Camera>,
    pub frames: Vec<Vec<u8>>,
    pub motions: Vec<Option<Motion>>,
    pub survey: Survey,
}

impl Footage {
    /// The frames at which smoothing restarted, apart from the first.
    pub fn restarts(&self) -> Vec<usize> {
        restarts(&self.motions)
    }

    /// The frames whose motion is further than `pixels` from that of the scene in the middle.
    pub fn out_by(&self, pixels: f64) -> Vec<usize> {
        let is_out = |&index: &usize| {
            let (before, after) = ((self.path)(index as f64 - 1.0), (self.path)(index as f64));
            self.motions[index].is_some_and(|Motion { shift, .. }| {
                (shift.x + after.x - before.x).hypot(shift.y + after.y - before.y) > pixels
            })
        };
        (1..self.motions.len()).filter(is_out).collect()
    }

    pub fn plan(&self) -> Plan {
        self.survey.plan(15).unwrap()
    }

    /// Returns the place in the scene that a spot shows in each of `frames`, which were made from
    /// this clip's. The spot is given as shares of the width and the height.
    pub fn places(&self, frames: &[Vec<u8>], spot: Place) -> Vec<Place> {
        let [width, height] = self.setup.size.map(|side| side / 2);
        let pixel = [spot[0] * width as f64, spot[1] * height as f64].map(|at| at.round() as usize);
        let place = |(index, frame): (usize, &Vec<u8>)| {
            let [x, y] = [0, 1].map(|axis| {
                let plane = &frame[(4 + axis) * width * height..];
                let rows = plane.chunks(width).skip(pixel[1] - 16).take(32);
                let marks = rows.flat_map(|row| &row[pixel[0] - 16..][..32]);
                let mark = marks.map(|&mark| f64::from(mark)).sum::<f64>() / (32.0 * 32.0);
                let first = self.setup.first_mark(axis);
                let source = mark + ((pixel[axis] + first) / 256 * 256) as f64 - first as f64;
                2.0 * source + 1.0 - [width, height][axis] as f64
            });
            self.setup.row(&self.path, index, y)(x)
        };
        frames.iter().enumerate().map(place).collect()
    }

    /// Returns the share of the source's mean jolt at `spots` that's left in `frames`.
    pub fn jolt_left(&self, frames: &[Vec<u8>], spots: &[Place]) -> f64 {
        let total = |frames| -> f64 {
            spots.iter().flat_map(|&spot| jolts(&self.places(frames, spot))).sum()
        };
        total(frames) / total(&self.frames)
    }

    /// Returns how far the place in the middle of `frames` travels, across and down.
    pub fn range(&self, frames: &[Vec<u8>]) -> Place {
        let places = self.places(frames, [0.5, 0.5]);
        [0, 1].map(|axis| {
            let along = || places.iter().map(|place| place[axis]);
            along().fold(f64::MIN, f64::max) - along().fold(f64::MAX, f64::min)
        })
    }
}
