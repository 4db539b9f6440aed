//! Writes a clip to standard output that was filmed with a tremor and a rolling shutter.

use std::io::{self, Write};
use steadier::garden::{self, Camera, Garden};
use steadier::y4m::write_frame;

const READOUT: f64 = 0.7;

fn main() -> io::Result<()> {
    let (format, lawn) = (garden::format(640, 360), Garden::new(1));
    let mut out = io::stdout().lock();
    writeln!(out, "YUV4MPEG2 W640 H360 F30:1 Ip A1:1 C420jpeg")?;

    for index in (0..120).map(f64::from) {
        let camera = |delay| Camera::trembling((index + delay) / 30.0, 12.0);
        let scene = |x, y, part| lawn.color(x, y, part);
        write_frame(&mut out, &garden::film_by_rows(&format, READOUT, camera, scene))?;
    }
    out.flush()
}
