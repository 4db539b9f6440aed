//! Writes a shaky clip to standard output, in which the top of a hedge rises 2° to the right.

use std::io::{self, Write};
use steadier::garden::{self, Camera, Garden};
use steadier::y4m::write_frame;

const SKY: [f64; 3] = [200.0, 150.0, 110.0];

fn main() -> io::Result<()> {
    let (format, hedge) = (garden::format(640, 360), Garden::new(1));
    let mut out = io::stdout().lock();
    writeln!(out, "YUV4MPEG2 W640 H360 F30:1 Ip A1:1 C420jpeg")?;

    for seconds in (0..120).map(|index| f64::from(index) / 30.0) {
        let camera = Camera::trembling(seconds, 9.0);
        let camera = Camera { roll: camera.roll + 2f64.to_radians(), ..camera };
        let scene = |x, y, part| if y < -90.0 { SKY[part] } else { hedge.color(x, y, part) };
        write_frame(&mut out, &garden::film(&format, camera, scene))?;
    }
    out.flush()
}
