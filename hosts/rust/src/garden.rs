//! A made-up garden, and a shaking camera to film it with, for the demo and the tests.

use std::f64::consts::TAU;
use stet_steady::{Format, Pixels};

/// `x` and `y` are the spot in the garden that's in the middle of the picture.
#[derive(Clone, Copy, Debug, Default)]
pub struct Camera {
    pub x: f64,
    pub y: f64,
    pub roll: f64,
}

impl Camera {
    /// A tremor of 4 to 7 Hz over a slower sway, of up to about `size` pixels each way.
    pub fn trembling(seconds: f64, size: f64) -> Camera {
        let wave = |hertz: f64, phase: f64| (TAU * hertz * seconds + phase).sin();
        Camera {
            x: size * (0.6 * wave(5.1, 0.0) + 0.4 * wave(1.7, 1.0)),
            y: size * (0.6 * wave(6.3, 2.0) + 0.4 * wave(2.1, 3.0)),
            roll: 0.008 * wave(4.4, 4.0) + 0.004 * wave(1.9, 5.0),
        }
    }
}

pub fn format(width: usize, height: usize) -> Format {
    Format {
        width: width as i64,
        height: height as i64,
        pixels: Pixels::I420,
        frames_per_second: 30.0,
    }
}

const SIDE: usize = 2048;

/// Overlapping leaves and blooms of every size, as Y, U and V. It repeats in both directions.
pub struct Garden(Vec<[u8; 3]>);

impl Garden {
    pub fn new(seed: u64) -> Garden {
        let mut state = seed.wrapping_mul(0x9e37_79b9_7f4a_7c15) | 1;
        let mut random = || {
            state ^= state << 13;
            state ^= state >> 7;
            state ^= state << 17;
            (state >> 11) as f64 / (1u64 << 53) as f64
        };

        let mut colors = vec![[70, 110, 112]; SIDE * SIDE];
        for _ in 0..70_000 {
            let radius = (3.0 / random().sqrt()).min(70.0) as i64;
            let (x, y) = ((random() * SIDE as f64) as i64, (random() * SIDE as f64) as i64);
            let color = if radius < 12 && random() < 0.1 {
                [130.0 + 90.0 * random(), 70.0 + 80.0 * random(), 150.0 + 40.0 * random()]
            } else {
                [45.0 + 110.0 * random(), 85.0 + 25.0 * random(), 100.0 + 20.0 * random()]
            };
            for down in -radius..=radius {
                let reach = ((radius * radius - down * down) as f64).sqrt() as i64;
                for across in -reach..=reach {
                    colors[place(x + across + down / 2, y + down)] = color.map(|part| part as u8);
                }
            }
        }
        Garden(colors)
    }

    /// Returns Y, U or V at a spot, for a `part` of 0, 1 or 2.
    #[inline]
    pub fn color(&self, x: f64, y: f64, part: usize) -> f64 {
        let (column, row) = (floor(x), floor(y));
        let (right, down) = (x - column as f64, y - row as f64);
        let at = |column, row| f64::from(self.0[place(column, row)][part]);
        let along = |row| at(column, row) * (1.0 - right) + at(column + 1, row) * right;
        along(row) * (1.0 - down) + along(row + 1) * down
    }

    pub fn film(&self, format: &Format, camera: Camera) -> Vec<u8> {
        film(format, camera, |x, y, part| self.color(x, y, part))
    }
}

/// `f64::floor` is a call into the C library on x86-64, which would take much of the tests' time.
fn floor(at: f64) -> i64 {
    at as i64 - i64::from((at as i64 as f64) > at)
}

fn place(x: i64, y: i64) -> usize {
    (y as usize % SIDE) * SIDE + x as usize % SIDE
}

/// Makes an I420 frame of any scene, which is given as a function like `Garden::color`.
pub fn film(format: &Format, camera: Camera, scene: impl Fn(f64, f64, usize) -> f64) -> Vec<u8> {
    film_by_rows(format, 0.0, |_| camera, scene)
}

/// The same, with a rolling shutter. `camera` is given the time since the middle row, in frames.
pub fn film_by_rows(
    format: &Format,
    readout: f64,
    camera: impl Fn(f64) -> Camera,
    scene: impl Fn(f64, f64, usize) -> f64,
) -> Vec<u8> {
    let (width, height) = (format.width as usize, format.height as usize);
    let mut frame = Vec::new();
    for (part, step) in [1, 2, 2].into_iter().enumerate() {
        let from_middle = |at: usize, side: usize| at as f64 + (step as f64 - side as f64) / 2.0;
        for y in (0..height).step_by(step).map(|row| from_middle(row, height)) {
            let camera = camera(readout * y / (height - 1).max(1) as f64);
            let (sin, cos) = camera.roll.sin_cos();
            for x in (0..width).step_by(step).map(|column| from_middle(column, width)) {
                let color = scene(camera.x + cos * x - sin * y, camera.y + sin * x + cos * y, part);
                frame.push((color + 0.5) as u8);
            }
        }
    }
    frame
}
