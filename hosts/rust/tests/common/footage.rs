//! Films at any size, through any lens and with any noise, and says what steadying made of that.

use super::jolts::{jolts, worst, Place, CORNERS, MIDDLE};
use super::on_every_core;
use super::passes::{has_no_readout, render, restarts, survey, Frames};
use super::rulers::{source_of, Rulers};
use super::scenes::scatter;
use steadier::garden::{self, Camera};
use stet_steady::{Format, Motion, Plan, Survey};

/// A sensor's noise, in levels.
#[derive(Clone, Copy, Debug)]
pub enum Noise {
    /// Any amount up to this either way is as likely as any other.
    Even(f64),
    /// It's roughly normal, with this spread.
    Bell(f64),
}

impl Noise {
    fn speck(self, index: i64, pixel: i64) -> f64 {
        match self {
            Noise::Even(most) => most * scatter(-1, 4 * index, pixel),
            Noise::Bell(spread) => {
                spread * (1..=3).map(|seed| scatter(-seed, index, pixel)).sum::<f64>()
            }
        }
    }
}

#[derive(Clone, Copy, Debug)]
pub struct Setup {
    pub size: [usize; 2],
    pub frames: usize,
    pub frames_per_second: f64,
    pub readout: f64,
    pub noise: Noise,
    /// How many degrees wide the lens is, if the camera turns in place with the scene wrapped around
    /// it. Otherwise it slides over a flat scene.
    pub lens: Option<f64>,
    pub rulers: Rulers,
}

pub const USUAL: Setup = Setup {
    size: [1280, 720],
    frames: 60,
    frames_per_second: 30.0,
    readout: 0.0,
    noise: Noise::Even(2.0),
    lens: None,
    rulers: Rulers::Dithered,
};

pub const WIDTH: usize = USUAL.size[0];
pub const HEIGHT: usize = USUAL.size[1];

/// Four seconds, for looking closely at what's left of a strong tremor.
pub const LONG: Setup =
    Setup { frames: 120, noise: Noise::Bell(1.5), rulers: Rulers::Plain, ..USUAL };

impl Setup {
    /// The pixels that the middle of the picture moves by, for each radian that the camera turns.
    pub fn focal_length(&self) -> Option<f64> {
        Some(self.size[0] as f64 / 2.0 / (self.lens? / 2.0).to_radians().tan())
    }

    /// Returns what tells the place in the scene for each spot in row `y` of frame `index`. Both are
    /// measured from the middle.
    fn row(&self, path: impl Fn(f64) -> Camera, index: usize, y: f64) -> impl Fn(f64) -> Place {
        let camera = path(index as f64 + self.readout * y / (self.size[1] - 1) as f64);
        let (sin, cos) = camera.roll.sin_cos();
        let lens = self.focal_length().map(|length| (length, (camera.y / length).sin_cos()));
        move |x| {
            let (x, y) = (cos * x - sin * y, sin * x + cos * y);
            let Some((length, (sin, cos))) = lens else { return [camera.x + x, camera.y + y] };
            let (y, z) = (cos * y + sin * length, cos * length - sin * y);
            [camera.x + length * (x / z).atan(), length * (y / (x * x + z * z).sqrt()).atan()]
        }
    }

    /// Returns the brightness of frame `index`.
    pub fn expose(
        &self,
        path: impl Fn(f64) -> Camera,
        scene: impl Fn(f64, f64, f64) -> f64,
        index: usize,
    ) -> Vec<u8> {
        let [width, height] = self.size;
        let mut levels = Vec::with_capacity(width * height);
        for row in 0..height {
            let place = self.row(&path, index, row as f64 - (height - 1) as f64 / 2.0);
            levels.extend((0..width).map(|column| {
                let [x, y] = place(column as f64 - (width - 1) as f64 / 2.0);
                let speck = self.noise.speck(index as i64, (row * width + column) as i64);
                (scene(x, y, index as f64) + speck + 0.5) as u8
            }));
        }
        levels
    }

    pub fn film(
        self,
        path: impl Fn(f64) -> Camera + Copy + Sync + 'static,
        scene: impl Fn(f64, f64, f64) -> f64 + Sync,
    ) -> Footage {
        self.record(path, |index| self.expose(path, &scene, index))
    }

    /// Makes a clip of the brightness that `expose` returns for each frame, and measures it.
    pub fn record(
        self,
        path: impl Fn(f64) -> Camera + 'static,
        expose: impl Fn(usize) -> Vec<u8> + Sync,
    ) -> Footage {
        let colors = self.rulers.planes(self.size);
        let frames = on_every_core(self.frames, |index| [&expose(index)[..], &colors].concat());
        let format = Format {
            frames_per_second: self.frames_per_second,
            ..garden::format(self.size[0], self.size[1])
        };
        let (survey, motions) = survey(&format, &frames);

        // However hard a scene is to track, a clip that was filmed without wobble mustn't be given one.
        assert!(self.readout != 0.0 || has_no_readout(&survey.plan(10).unwrap()));
        Footage { setup: self, path: Box::new(path), frames, motions, survey }
    }
}

/// A clip that has been filmed and measured.
pub struct Footage {
    setup: Setup,
    path: Box<dyn Fn(f64) -> Camera>,
    pub frames: Frames,
    pub motions: Vec<Option<Motion>>,
    pub survey: Survey,
}

impl Footage {
    /// The frames at which smoothing restarted, apart from the first.
    pub fn restarts(&self) -> Vec<usize> {
        restarts(&self.motions)
    }

    /// The frames whose motion is `pixels` or more from that of the scene in the middle.
    pub fn out_by(&self, pixels: f64) -> Vec<usize> {
        let is_out = |&index: &usize| {
            let (before, after) = ((self.path)(index as f64 - 1.0), (self.path)(index as f64));
            self.motions[index].is_some_and(|Motion { shift, .. }| {
                (shift.x + after.x - before.x).hypot(shift.y + after.y - before.y) >= pixels
            })
        };
        (1..self.motions.len()).filter(is_out).collect()
    }

    /// Plans it with an allowance of 15%.
    pub fn plan(&self) -> Plan {
        self.survey.plan(15).unwrap()
    }

    pub fn steadied(&self, allowance: i64) -> Frames {
        render(&self.survey.plan(allowance).unwrap(), &self.frames)
    }

    /// Returns the place in the scene that a spot shows in each of `frames`, which were made from
    /// this clip's. The spot is given as shares of the width and the height.
    pub fn places(&self, frames: &[Vec<u8>], spot: Place) -> Vec<Place> {
        let place = |(index, frame): (usize, &Vec<u8>)| {
            let [x, y] = source_of(self.setup.size, frame, spot);
            self.setup.row(&self.path, index, y)(x)
        };
        frames.iter().enumerate().map(place).collect()
    }

    /// Returns the mean jolt at `spots` in `frames`, in pixels.
    pub fn mean_jolt(&self, frames: &[Vec<u8>], spots: &[Place]) -> f64 {
        let total: f64 = spots.iter().flat_map(|&spot| jolts(&self.places(frames, spot))).sum();
        total / (spots.len() * (frames.len() - 2)) as f64
    }

    /// Returns the share of the source's mean jolt at `spots` that's left in `frames`.
    pub fn mean_jolt_left(&self, frames: &[Vec<u8>], spots: &[Place]) -> f64 {
        self.mean_jolt(frames, spots) / self.mean_jolt(&self.frames, spots)
    }

    /// Returns the jolt in the middle of each of `frames`, in pixels.
    pub fn middle_jolts(&self, frames: &[Vec<u8>]) -> Vec<f64> {
        jolts(&self.places(frames, MIDDLE[0]))
    }

    /// Returns the worst jolt in the middle of `frames`, as a share of the source's worst.
    pub fn worst_jolt_left(&self, frames: &[Vec<u8>]) -> f64 {
        worst(&self.middle_jolts(frames)) / worst(&self.middle_jolts(&self.frames))
    }

    /// Returns the `mean_jolt_left` that a plan gives in the middle, and at the corners.
    pub fn middle_and_corners(&self, plan: &Plan) -> (f64, f64) {
        let output = render(plan, &self.frames);
        let (middle, corners) =
            (self.mean_jolt_left(&output, &MIDDLE), self.mean_jolt_left(&output, &CORNERS));
        println!("the middle keeps {middle:.3} of its jolt, and the corners {corners:.3}");
        (middle, corners)
    }

    /// Returns how far the place in the middle of `frames` travels, across and down.
    pub fn range(&self, frames: &[Vec<u8>]) -> Place {
        let places = self.places(frames, MIDDLE[0]);
        [0, 1].map(|axis| {
            let along = || places.iter().map(|place| place[axis]);
            along().fold(f64::MIN, f64::max) - along().fold(f64::MAX, f64::min)
        })
    }
}
