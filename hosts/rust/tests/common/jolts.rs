//! Measures the jolts in a 720p clip, without the library's help.

pub const WIDTH: usize = 1280;
pub const HEIGHT: usize = 720;

pub type Place = [f64; 2];

/// Spots in a picture, as shares of its width and its height.
pub const MIDDLE: [Place; 1] = [[0.5, 0.5]];
pub const CORNERS: [Place; 4] = [[0.05, 0.05], [0.95, 0.05], [0.05, 0.95], [0.95, 0.95]];

/// Returns color planes in which U counts columns and V counts rows, with 128 in the middle. Only
/// brightness is tracked, so these show where an output frame came from without affecting that.
pub fn rulers() -> impl Iterator<Item = u8> {
    let (width, height) = (WIDTH / 2, HEIGHT / 2);
    let mark = |at: usize, side: usize| (at + 128).saturating_sub(side / 2).min(255) as u8;
    let across = (0..width * height).map(move |at| mark(at % width, width));
    across.chain((0..width * height).map(move |at| mark(at / width, height)))
}

/// Returns the spot in the garden that's in the middle of `bytes`, give or take a fixed amount.
pub fn aim(camera: Place, bytes: &[u8]) -> Place {
    let (width, height) = (WIDTH / 2, HEIGHT / 2);
    [0, 1].map(|axis| {
        let plane = &bytes[WIDTH * HEIGHT + axis * width * height..];
        let rows = plane.chunks(width).skip(height / 2 - 32).take(64);
        let marks = rows.flat_map(|row| &row[width / 2 - 32..][..64]);
        camera[axis] + 2.0 * marks.map(|&mark| f64::from(mark)).sum::<f64>() / (64.0 * 64.0)
    })
}

/// Returns the size of the second difference at each frame, which is 0 at the first and the last.
pub fn jolts(path: &[Place]) -> Vec<f64> {
    let bend = |near: &[Place], axis: usize| near[0][axis] - 2.0 * near[1][axis] + near[2][axis];
    let inner = path.windows(3).map(|near| bend(near, 0).hypot(bend(near, 1)));
    [0.0].into_iter().chain(inner).chain([0.0]).collect()
}

pub fn worst(jolts: &[f64]) -> f64 {
    jolts.iter().copied().fold(0.0, f64::max)
}
