//! Times each pass at common frame sizes, and the planning of an hour-long shot.

use std::time::Instant;
use steadier::garden::{self, Camera, Garden};
use steadier::y4m::Result;
use stet_steady::{Format, Pixels, Survey};

/// The tremor repeats after this many frames, or nearly.
const CYCLE: usize = 18;

fn main() -> Result<()> {
    let scene = Garden::new(1);
    for (width, height, pixels, count) in [
        (1920, 1080, Pixels::I420, 900),
        (1920, 1080, Pixels::Rgb, 300),
        (1920, 1080, Pixels::Rgba, 300),
        (3840, 2160, Pixels::I420, 300),
        (160, 90, Pixels::I420, 30 * 3600),
    ] {
        let filmed = garden::format(width, height);
        let film = |index: usize| {
            let frame =
                scene.film(&filmed, Camera::trembling(index as f64 / 30.0, width as f64 / 30.0));
            let repeated =
                |times| frame[..width * height].iter().flat_map(|&y| vec![y; times]).collect();
            match pixels {
                Pixels::Rgb => repeated(3),
                Pixels::Rgba => repeated(4),
                _ => frame,
            }
        };
        time(&Format { pixels, ..filmed }, &(0..CYCLE).map(film).collect::<Vec<_>>(), count)?;
    }
    Ok(())
}

fn time(format: &Format, frames: &[Vec<u8>], count: usize) -> Result<()> {
    let (mut survey, mut shots) = (Survey::new(format)?, 0);
    let mut output = frames[0].clone();
    let started = Instant::now();
    for index in 0..count {
        shots += usize::from(survey.add(&frames[index % CYCLE])?.motion.is_none());
    }
    let Format { width, height, pixels, .. } = format;
    let add = started.elapsed() / count as u32;
    println!("{width}x{height} {pixels:?}, frames: {count}, shots: {shots}, add: {add:.1?}");

    // These frames have no wobble, so they're only straightened if a readout is given.
    for (level, readout) in [(0.0, None), (0.0, Some(0.7)), (2.0, None), (10.0, Some(0.7))] {
        let started = Instant::now();
        let plan = survey.plan_with_level(if level == 0.0 { 10 } else { 30 }, level, readout)?;
        let planned = Instant::now();
        for index in 0..count {
            plan.render(index, &frames[index % CYCLE], &mut output)?;
        }
        let render = planned.elapsed() / count as u32;
        let (level, plan) = (plan.level()?, planned - started);
        println!(
            "  level: {level:.1}, readout: {readout:?}, render: {render:.1?}, plan: {plan:.1?}"
        );
    }
    Ok(())
}
