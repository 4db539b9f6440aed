//! Writes a shaky clip to standard output. A cat crosses the first shot, and the second is a pan.

use std::io::{self, Write};
use steadier::garden::{self, Camera, Garden};
use steadier::y4m::write_frame;

fn main() -> io::Result<()> {
    let (format, lawn, border) = (garden::format(640, 360), Garden::new(1), Garden::new(2));
    let mut out = io::stdout().lock();
    writeln!(out, "YUV4MPEG2 W640 H360 F30:1 Ip A1:1 C420jpeg")?;

    for seconds in (0..120).map(|index| f64::from(index) / 30.0) {
        let scene = |x: f64, y: f64, part: usize| {
            let (x_in_cat, y_in_cat) = (x + 400.0 - 200.0 * seconds, y - 50.0);
            if (x_in_cat / 150.0).hypot(y_in_cat / 80.0) > 1.0 {
                return lawn.color(x, y, part);
            }
            [60.0 + 0.8 * border.color(3.0 * x_in_cat, y_in_cat, 0), 90.0, 165.0][part]
        };
        write_frame(&mut out, &garden::film(&format, Camera::trembling(seconds, 9.0), scene))?;
    }

    for seconds in (0..150).map(|index| f64::from(index) / 30.0) {
        let camera = Camera::trembling(seconds, 9.0);
        let x = camera.x + 100.0 * (seconds - 1.5).clamp(0.0, 2.0);
        write_frame(&mut out, &border.film(&format, Camera { x, ..camera }))?;
    }
    out.flush()
}
