//! Ways for a camera to move. A path is given a time in frames, and the rates here are for
//! 30 frames a second.

use std::f64::consts::TAU;
use steadier::garden::Camera;

/// `size` pixels each way at 5 Hz across and 7 Hz down, with a roll at 6 Hz.
pub fn tremor_of(size: f64) -> impl Fn(f64) -> Camera + Copy {
    move |time| Camera {
        x: size * wave(time, 5.0, 0.3),
        y: size * wave(time, 7.0, 2.0),
        roll: (size / 32.0).to_radians() * wave(time, 6.0, 4.0),
    }
}

/// Swings from -1 to 1.
pub fn wave(time: f64, hertz: f64, phase: f64) -> f64 {
    (TAU * hertz * time / 30.0 + phase).sin()
}

/// Two swings at once along each axis, of up to `size` pixels together, with no roll. They're
/// mostly at 5.1 Hz across and 6.3 Hz down.
pub fn uneven_tremor_of(size: f64) -> impl Fn(f64) -> Camera + Copy {
    move |time| Camera {
        x: size * (0.7 * wave(time, 5.1, 0.3) + 0.3 * wave(time, 7.4, 1.0)),
        y: size * (0.7 * wave(time, 6.3, 2.0) + 0.3 * wave(time, 4.2, 3.0)),
        roll: 0.0,
    }
}

/// Adds a steady pan of `speed` pixels a frame to a path.
pub fn panning(path: impl Fn(f64) -> Camera + Copy, speed: f64) -> impl Fn(f64) -> Camera + Copy {
    move |time| {
        let camera = path(time);
        Camera { x: camera.x + speed * time, ..camera }
    }
}
