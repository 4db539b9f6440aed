//! Steadies a .y4m clip. It reads the clip twice: once to measure it, and once to steady it.

use std::ffi::OsStr;
use std::fs::{self, File};
use std::io::Write;
use std::path::Path;
use std::process::ExitCode;
use steadier::y4m::{write_frame, Reader, Result};
use stet_steady::{frame_size, Plan, Survey};

fn main() -> ExitCode {
    let args: Vec<_> = std::env::args_os().skip(1).collect();
    let outcome = match &args[..] {
        [input, output, allowance] => steady(input.as_ref(), output.as_ref(), allowance),
        _ => Err("usage: steadier SHAKY.y4m STEADY.y4m PERCENT".into()),
    };
    let Err(error) = outcome else { return ExitCode::SUCCESS };
    eprintln!("{error}");
    ExitCode::FAILURE
}

fn steady(input: &Path, output: &Path, allowance: &OsStr) -> Result<()> {
    let allowance =
        allowance.to_string_lossy().parse().map_err(|_| "PERCENT has to be a whole number")?;

    let mut reader = Reader::open(input)?;
    let mut survey = Survey::new(&reader.format)?;
    let mut shots = 0;
    while let Some(frame) = reader.next_frame()? {
        shots += usize::from(survey.add(frame)?.motion.is_none());
    }
    let plan = survey.plan(allowance)?;

    // This never replaces a file, which could be the only copy of a clip.
    let file = File::create_new(output).map_err(|e| format!("{}: {e}", output.display()))?;
    if let Err(error) = render(&plan, input, file) {
        fs::remove_file(output)?;
        return Err(error);
    }
    println!("frames: {}, shots: {shots}, cropped: {:.1}%", plan.frame_count()?, plan.crop()?);
    Ok(())
}

fn render(plan: &Plan, input: &Path, mut file: File) -> Result<()> {
    let mut reader = Reader::open(input)?;
    let mut steadied = vec![0; frame_size(&reader.format)?];
    file.write_all(reader.header.as_bytes())?;
    for index in 0..plan.frame_count()? {
        let frame = reader.next_frame()?.ok_or("the clip has got shorter")?;
        plan.render(index, frame, &mut steadied)?;
        write_frame(&mut file, &steadied)?;
    }
    match reader.next_frame()? {
        None => Ok(()),
        Some(_) => Err("the clip has got longer".into()),
    }
}
