//! Steadies a .y4m clip. It reads the clip twice: once to measure it, and once to steady it.

use std::cmp::Reverse;
use std::ffi::{OsStr, OsString};
use std::fs::{self, File};
use std::io::Write;
use std::ops::Range;
use std::path::Path;
use std::process::ExitCode;
use steadier::y4m::{write_frame, Reader, Result};
use stet_steady::{frame_size, Plan, Survey};

fn main() -> ExitCode {
    let args: Vec<_> = std::env::args_os().skip(1).collect();
    let Err(error) = run(&args) else { return ExitCode::SUCCESS };
    eprintln!("{error}");
    ExitCode::FAILURE
}

fn run(args: &[OsString]) -> Result<()> {
    let (level, args) = match args {
        [flag, degrees, rest @ ..] if flag == "--level" => {
            (parse_within("DEGREES", degrees, 10.0)?, rest)
        }
        _ => (0.0, args),
    };
    match args {
        [input, output, allowance] => {
            steady(input.as_ref(), output.as_ref(), allowance, level, None)
        }
        [input, output, allowance, readout] => {
            steady(input.as_ref(), output.as_ref(), allowance, level, Some(readout))
        }
        _ => Err("usage: steadier [--level DEGREES] SHAKY.y4m STEADY.y4m PERCENT [READOUT]".into()),
    }
}

fn steady(
    input: &Path,
    output: &Path,
    allowance: &OsStr,
    level: f64,
    readout: Option<&OsStr>,
) -> Result<()> {
    let allowance =
        allowance.to_string_lossy().parse().map_err(|_| "PERCENT has to be a whole number")?;
    let readout = readout.map(|text| parse_within("READOUT", text, 1.0)).transpose()?;

    let mut reader = Reader::open(input)?;
    let mut survey = Survey::new(&reader.format)?;
    let mut shots: Vec<Range<usize>> = vec![];
    while let Some(frame) = reader.next_frame()? {
        let index = survey.frame_count()?;
        match (survey.add(frame)?.motion, shots.last_mut()) {
            (Some(_), Some(shot)) => shot.end += 1,
            _ => shots.push(index..index + 1),
        }
    }
    let plan = survey.plan_with_level(allowance, level, readout)?;

    // This never replaces a file, which could be the only copy of a clip.
    let file = File::create_new(output).map_err(|e| format!("{}: {e}", output.display()))?;
    if let Err(error) = render(&plan, input, file) {
        fs::remove_file(output)?;
        return Err(error);
    }
    println!("{}", summary(&plan, &shots)?);
    let turned = plan.level()?;
    if turned != level && !shots.is_empty() {
        eprintln!("turned by only {turned:.2} of the {level} degrees, since PERCENT is too small");
    }
    Ok(())
}

/// The library would refuse a bad one too, but only once the whole clip had been measured.
fn parse_within(name: &str, text: &OsStr, most: f64) -> Result<f64> {
    let number = text.to_string_lossy().parse().ok().filter(|each| (-most..=most).contains(each));
    Ok(number.ok_or(format!("{name} has to be a number from -{most} to {most}"))?)
}

fn summary(plan: &Plan, shots: &[Range<usize>]) -> Result<String> {
    let longest = shots.iter().max_by_key(|shot| (shot.len(), Reverse(shot.start)));
    let readout = longest.map_or(Ok(0.0), |shot| plan.readout(shot.start))?;
    let readout = format!("{readout:.2}").replace("-0.00", "0.00");
    let (frames, shots, crop) = (plan.frame_count()?, shots.len(), plan.crop()?);
    Ok(format!("frames: {frames}, shots: {shots}, cropped: {crop:.1}%, readout: {readout}"))
}

fn render(plan: &Plan, input: &Path, mut file: File) -> Result<()> {
    let mut reader = Reader::open(input)?;
    let mut steadied = vec![0; frame_size(&reader.format)?];
    file.write_all(reader.header.as_bytes())?;
    for index in 0..plan.frame_count()? {
        let frame = reader.next_frame()?.ok_or("the clip has got shorter")?;
        plan.render(index, frame, &mut steadied)?;
        write_frame(&mut file, &steadied)?;
    }
    match reader.next_frame()? {
        None => Ok(()),
        Some(_) => Err("the clip has got longer".into()),
    }
}
