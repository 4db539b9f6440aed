//! Ways for a camera to move. A path is given a time in frames, at 30 frames a second.

use std::f64::consts::TAU;
use steadier::garden::Camera;

/// `size` pixels each way at 5 Hz across and 7 Hz down, with a roll at 6 Hz.
pub fn tremor_of(size: f64) -> impl Fn(f64) -> Camera + Copy {
    move |time| Camera {
        x: size * wave(time, 5.0, 0.3),
        y: size * wave(time, 7.0, 2.0),
        roll: (size / 32.0).to_radians() * wave(time, 6.0, 4.0),
    }
}

pub fn wave(time: f64, hertz: f64, phase: f64) -> f64 {
    (TAU * hertz * time / 30.0 + phase).sin()
}
