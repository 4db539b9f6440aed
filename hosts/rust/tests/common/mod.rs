//! Films a scene at 720p along a known path, steadies it, and says how that went.

// Each file of tests uses only some of this.
#![allow(dead_code)]

pub mod footage;
pub mod jolts;
pub mod passes;
pub mod paths;
pub mod rulers;
pub mod scenes;

use jolts::{aim, jolts, rulers, worst, Place, HEIGHT, WIDTH};
use passes::{has_no_readout, survey};
use scenes::scatter;
use std::f64::consts::TAU;
use steadier::garden;

/// A tremor of 4 to 8 Hz and up to `size` pixels each way, during a pan of `pan` pixels a frame.
pub fn path(frames: usize, size: f64, pan: f64) -> Vec<Place> {
    let place = |index: f64| {
        let wave = |hertz: f64, phase: f64| (TAU * hertz * index / 30.0 + phase).sin();
        let x = 0.7 * wave(5.1, 0.3) + 0.3 * wave(7.4, 1.0);
        let y = 0.7 * wave(6.3, 2.0) + 0.3 * wave(4.2, 3.0);
        [size * x + pan * index, size * y]
    };
    (0..frames).map(|index| place(index as f64)).collect()
}

pub struct Outcome {
    /// The shift that was measured for each frame after the first.
    pub shifts: Vec<Option<Place>>,
    /// How far each shift that was measured is from the true one.
    pub errors: Vec<f64>,
    /// The output's worst jolt, as a share of the source's.
    pub jolt_left: f64,
}

impl Outcome {
    pub fn restarts(&self) -> usize {
        self.shifts.len() - self.errors.len()
    }

    pub fn count_out_by(&self, pixels: f64) -> usize {
        self.errors.iter().filter(|&&error| error >= pixels).count()
    }
}

/// `scene` is given a spot in the garden and a frame's number, and returns the brightness there.
/// `noise` is the spread of the sensor's noise, in levels.
pub fn steady(path: &[Place], noise: f64, scene: impl Fn(f64, f64, f64) -> f64) -> Outcome {
    let film = |(index, camera): (usize, &Place)| -> Vec<u8> {
        let levels = (0..WIDTH * HEIGHT).map(|at| {
            let x = camera[0] + (at % WIDTH) as f64 - (WIDTH - 1) as f64 / 2.0;
            let y = camera[1] + (at / WIDTH) as f64 - (HEIGHT - 1) as f64 / 2.0;
            let speck: f64 = (1..=3).map(|seed| scatter(-seed, index as i64, at as i64)).sum();
            (scene(x, y, index as f64) + noise * speck + 0.5) as u8
        });
        levels.chain(rulers()).collect()
    };
    let clip: Vec<_> = path.iter().enumerate().map(film).collect();

    let (survey, motions) = survey(&garden::format(WIDTH, HEIGHT), &clip);
    let (mut shifts, mut errors) = (vec![], vec![]);
    for (motion, step) in motions[1..].iter().zip(path.windows(2)) {
        let shift = motion.as_ref().map(|motion| [motion.shift.x, motion.shift.y]);
        let truth = [step[0][0] - step[1][0], step[0][1] - step[1][1]];
        errors.extend(shift.map(|[x, y]| (x - truth[0]).hypot(y - truth[1])));
        shifts.push(shift);
    }

    let (plan, mut output) = (survey.plan(10).unwrap(), clip[0].clone());
    assert!(has_no_readout(&plan));
    let render = |index: usize| {
        plan.render(index, &clip[index], &mut output).unwrap();
        aim(path[index], &output)
    };
    let steadied: Vec<_> = (0..clip.len()).map(render).collect();
    Outcome { shifts, errors, jolt_left: worst(&jolts(&steadied)) / worst(&jolts(path)) }
}

/// Returns what `make` gives for each index below `count`.
pub fn on_every_core<T: Send>(count: usize, make: impl Fn(usize) -> T + Sync) -> Vec<T> {
    let cores = std::thread::available_parallelism().map_or(1, usize::from);
    let make = &make;
    std::thread::scope(|scope| {
        let share = move |core| count * core / cores..count * (core + 1) / cores;
        let start = |core| scope.spawn(move || Vec::from_iter(share(core).map(make)));
        let workers: Vec<_> = (0..cores).map(start).collect();
        workers.into_iter().flat_map(|worker| worker.join().unwrap()).collect()
    })
}
