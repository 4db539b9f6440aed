//! A jolt is the second difference of the place that a spot of the picture shows.

pub type Place = [f64; 2];

/// Spots in a picture, as shares of its width and its height.
pub const MIDDLE: [Place; 1] = [[0.5, 0.5]];
pub const CORNERS: [Place; 4] = [[0.05, 0.05], [0.95, 0.05], [0.05, 0.95], [0.95, 0.95]];

/// Returns the size of the jolt at each frame, which is 0 at the first and the last.
pub fn jolts(path: &[Place]) -> Vec<f64> {
    let bend = |near: &[Place], axis: usize| near[0][axis] - 2.0 * near[1][axis] + near[2][axis];
    let inner = path.windows(3).map(|near| bend(near, 0).hypot(bend(near, 1)));
    [0.0].into_iter().chain(inner).chain([0.0]).collect()
}

pub fn worst(jolts: &[f64]) -> f64 {
    jolts.iter().copied().fold(0.0, f64::max)
}
