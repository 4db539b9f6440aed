//! Things to film. A scene is given a place and a frame's number, and returns the brightness there.

use steadier::garden::Garden;

/// Returns a scene that's all garden.
pub fn leaves(seed: u64) -> impl Fn(f64, f64, f64) -> f64 {
    let garden = Garden::new(seed);
    move |x, y, _| garden.color(x, y, 0)
}

/// Returns a number from -1 to 1 that seems random, but is always the same for the same arguments.
pub fn scatter(seed: i64, column: i64, row: i64) -> f64 {
    let mix = |bits: u64| (bits ^ (bits >> 31)).wrapping_mul(0xbf58_476d_1ce4_e5b9);
    let key = (seed << 40) + (column << 20) + row;
    (mix(mix(mix(key as u64))) >> 40) as f64 / 8_388_608.0 - 1.0
}
