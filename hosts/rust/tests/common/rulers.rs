//! Color planes in which U counts columns and V counts rows. Only brightness is tracked, so these
//! show where a spot of the output came from without affecting that.

use super::jolts::Place;
use super::scenes::scatter;

#[derive(Clone, Copy, Debug, PartialEq)]
pub enum Rulers {
    /// These are the more exact once a picture is enlarged by several percent.
    Plain,
    /// The output's marks are rounded, and dither lets their mean show less than a pixel even when
    /// a picture is hardly enlarged.
    Dithered,
}

impl Rulers {
    /// Returns both color planes of an I420 frame of this size.
    pub fn planes(self, size: [usize; 2]) -> Vec<u8> {
        let [width, height] = size.map(|side| side / 2);
        let reach = if self == Rulers::Dithered { 4.0 } else { 0.0 };
        let mark = move |axis: usize, at: usize| {
            let exact = [at % width, at / width][axis] + first_mark(size[axis]);
            (exact as u8).wrapping_add_signed((reach * scatter(-2, 0, at as i64)).round() as i8)
        };
        (0..2).flat_map(|axis| (0..width * height).map(move |at| mark(axis, at))).collect()
    }
}

/// A ruler starts here so that it doesn't wrap near the middle, or at 720p near a corner.
fn first_mark(side: usize) -> usize {
    match side {
        1280 => 96,
        720 => 30,
        _ => 128 + 256 - side / 4 % 256,
    }
}

/// Returns where in its source a spot of `frame` came from, in pixels from the middle. The spot is
/// given as shares of the width and the height.
pub fn source_of(size: [usize; 2], frame: &[u8], spot: Place) -> Place {
    let [width, height] = size.map(|side| side / 2);
    let pixel = [spot[0] * width as f64, spot[1] * height as f64].map(|at| at.round() as usize);
    [0, 1].map(|axis| {
        let plane = &frame[(4 + axis) * width * height..];
        let rows = plane.chunks(width).skip(pixel[1] - 16).take(32);
        let marks = rows.flat_map(|row| &row[pixel[0] - 16..][..32]);
        let mark = marks.map(|&mark| f64::from(mark)).sum::<f64>() / (32.0 * 32.0);
        let first = first_mark(size[axis]);
        let source = mark + ((pixel[axis] + first) / 256 * 256) as f64 - first as f64;
        2.0 * source + 1.0 - [width, height][axis] as f64
    })
}
