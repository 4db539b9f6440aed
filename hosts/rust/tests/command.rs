//! Runs the built program on files.

use std::fs;
use std::process::Command;
use steadier::garden::{self, Camera, Garden};
use steadier::y4m::write_frame;

/// What the program printed, or its complaint, and the output file if there is one. A warning comes
/// after what was printed.
type Ran = (Result<String, String>, Option<Vec<u8>>);

const TINY: &[u8] = b"YUV4MPEG2 W2 H2 F30:1\nFRAME\nabcdef";

fn run(name: &str, clip: &[u8], existing: Option<&[u8]>, readout: Option<&str>) -> Ran {
    run_with(name, &[], clip, existing, readout)
}

/// The same, with `flags` first.
fn run_with(
    name: &str,
    flags: &[&str],
    clip: &[u8],
    existing: Option<&[u8]>,
    readout: Option<&str>,
) -> Ran {
    let args = [flags, &["in.y4m", "out.y4m", "10"], readout.as_slice()].concat();
    run_in_folder(name, &args, clip, existing)
}

/// Runs the program in a new folder, with `clip` in in.y4m and anything `existing` in out.y4m.
fn run_in_folder(name: &str, args: &[&str], clip: &[u8], existing: Option<&[u8]>) -> Ran {
    let folder = format!("{}/{name}", env!("CARGO_TARGET_TMPDIR"));
    let (input, output) = (format!("{folder}/in.y4m"), format!("{folder}/out.y4m"));
    let _ = fs::remove_dir_all(&folder);
    fs::create_dir_all(&folder).unwrap();
    fs::write(&input, clip).unwrap();
    if let Some(contents) = existing {
        fs::write(&output, contents).unwrap();
    }

    let ran = Command::new(env!("CARGO_BIN_EXE_steadier"))
        .current_dir(&folder)
        .args(args)
        .output()
        .unwrap();
    let text = |bytes| String::from_utf8(bytes).unwrap();
    let said = if ran.status.success() {
        Ok(text(ran.stdout) + &text(ran.stderr))
    } else {
        assert_eq!(ran.status.code(), Some(1));
        Err(text(ran.stderr))
    };
    (said, fs::read(&output).ok())
}

#[test]
fn each_frame_comes_back_in_its_place() {
    let (scene, format) = (Garden::new(1), garden::format(320, 180));
    let header = b"YUV4MPEG2 W320 H180 F30000:1001 Ip Cmono\n";
    let mut clip = header.to_vec();
    for index in 0..40 {
        // Each frame has its number on a card in the middle.
        let mut frame = scene.film(&format, Camera::trembling(f64::from(index) / 30.0, 4.0));
        (75..105).for_each(|row| frame[row * 320 + 145..][..30].fill(index));
        write_frame(&mut clip, &frame[..320 * 180]).unwrap();
    }

    let (said, output) = run("order", &clip, None, None);
    assert!(said.unwrap().starts_with("frames: 40, shots: 1, cropped: "));
    let output = output.unwrap();
    assert!(output.len() == clip.len() && output.starts_with(header) && output != clip);
    let numbers =
        output[header.len()..].chunks(6 + 320 * 180).map(|frame| frame[6 + 90 * 320 + 160]);
    assert!(numbers.eq(0..40));
}

#[test]
fn a_clip_that_cannot_be_read_leaves_no_output() {
    for (clip, complaint) in [
        ("hello", "isn't a .y4m file"),
        ("YUV4MPEG2 W2 H2 F30:1\nFRAME\nabc", "can't read a frame"),
        ("YUV4MPEG2 W2 H2 F30:1 It\n", "interlaced"),
        ("YUV4MPEG2 W2 H2 F30:1 C420p10\n", "isn't 8-bit"),
        ("YUV4MPEG2 W2 H2 F30:1 C444\nFRAME\nabcdef", "C444 isn't 8-bit 4:2:0 or gray"),
        ("YUV4MPEG2 W2 F30:1\nFRAME\nabcdef", "the header has no H"),
        ("YUV4MPEG2 W2 H2 F30\nFRAME\nabcdef", "the frame rate has no colon"),
        ("YUV4MPEG2 W2 H2 F30:1\nFRAMX\nabcdef", "a frame doesn't start with FRAME"),
        ("YUV4MPEG2 W999999 H2 F30:1\n", "width"),
        ("YUV4MPEG2 W2 H2 F0:0\n", "frames_per_second"),
    ] {
        let (said, output) = run("unreadable", clip.as_bytes(), None, None);
        assert!(said.as_ref().is_err_and(|text| text.contains(complaint)), "{said:?}");
        assert_eq!(output, None);
    }
}

#[test]
fn a_header_comes_back_as_it_was() {
    let clip = b"YUV4MPEG2 W2 H2 F25:1 Ip A16:15 C420paldv XCOLORRANGE=FULL\nFRAME\nabcdef";
    let (said, output) = run("header", clip, None, None);
    assert!(said.is_ok() && output.unwrap() == clip);
}

#[test]
fn the_allowance_has_to_be_a_whole_number_from_0_to_100() {
    let run = |percent| run_in_folder("percent", &["in.y4m", "out.y4m", percent], TINY, None);
    for percent in ["0", "100"] {
        assert_eq!(run(percent).0.unwrap(), "frames: 1, shots: 1, cropped: 0.0%, readout: 0.00\n");
    }
    for percent in ["10.5", "ten", ""] {
        assert_eq!(run(percent), (Err("PERCENT has to be a whole number\n".into()), None));
    }
    for percent in ["101", "-1"] {
        let (said, output) = run(percent);
        assert!(said.is_err_and(|text| text.contains("allowance")) && output.is_none());
    }
}

#[test]
fn too_few_arguments_or_too_many_get_the_usage() {
    for args in [&["in.y4m"][..], &["in.y4m", "out.y4m", "10", "0", "0"]] {
        let (said, output) = run_in_folder("usage", args, TINY, None);
        assert!(said.is_err_and(|text| text.starts_with("usage: steadier ")) && output.is_none());
    }
}

#[test]
fn an_existing_file_is_never_replaced() {
    let (said, output) = run("existing", TINY, Some(b"precious"), None);
    assert!(said.is_err() && output.unwrap() == b"precious");
}

/// Films a shot of another garden for each length and readout.
fn shots(lengths_and_readouts: &[(u32, f64)]) -> Vec<u8> {
    let mut clip = b"YUV4MPEG2 W320 H180 F30:1\n".to_vec();
    for (seed, &(length, readout)) in (1..).zip(lengths_and_readouts) {
        let (scene, format) = (Garden::new(2 * seed), garden::format(320, 180));
        for index in 0..length {
            let camera = |delay| Camera::trembling((f64::from(index) + delay) / 30.0, 6.0);
            let color = |x, y, part| scene.color(x, y, part);
            write_frame(&mut clip, &garden::film_by_rows(&format, readout, camera, color)).unwrap();
        }
    }
    clip
}

#[test]
fn the_summary_ends_with_the_readout_of_the_first_of_the_longest_shots() {
    let said = run("longest", &shots(&[(20, 0.0), (30, -0.6), (30, 0.6)]), None, None).0.unwrap();
    let (start, readout) = said.trim_end().split_once("%, readout: ").unwrap();
    assert!(start.starts_with("frames: 80, shots: 3, cropped: "));
    assert!(readout.len() == 5 && (readout.parse::<f64>().unwrap() + 0.6).abs() < 0.1, "{said}");

    for readout in [None, Some("0.5")] {
        let said = run("longest", &shots(&[]), None, readout).0.unwrap();
        assert_eq!(said, "frames: 0, shots: 0, cropped: 0.0%, readout: 0.00\n");
    }
}

#[test]
fn a_readout_that_is_given_is_used() {
    let clip = shots(&[(20, 0.0)]);
    let plain = run("given", &clip, None, None).1;
    for (given, shown) in [("-0.5", "-0.50"), ("0.05", "0.05"), ("1", "1.00"), ("-0", "0.00")] {
        let (said, output) = run("given", &clip, None, Some(given));
        assert!(said.unwrap().ends_with(&format!(", readout: {shown}\n")));
        assert_eq!(output == plain, shown == "0.00");
    }
}

#[test]
fn a_bad_readout_leaves_no_output() {
    let clip = shots(&[(2, 0.0)]);
    for readout in ["1.01", "-1.01", "NaN", "inf", "fast", ""] {
        let (said, output) = run("refused", &clip, None, Some(readout));
        assert!(said.is_err_and(|text| text.contains("from -1 to 1")) && output.is_none());
    }
}

#[test]
fn an_angle_is_used_and_there_is_a_warning_if_it_is_lessened() {
    let clip = shots(&[(1, 0.0)]);
    let level = |degrees| run_with("level", &["--level", degrees], &clip, None, None);
    assert!(level("0") == run("level", &clip, None, None));

    let ((said, clockwise), (same, back)) = (level("2"), level("-2"));
    assert_eq!(said.as_ref().unwrap(), "frames: 1, shots: 1, cropped: 5.9%, readout: 0.00\n");
    assert!(same == said && clockwise != back);
    assert_eq!(
        level("-10").0.unwrap(),
        "frames: 1, shots: 1, cropped: 10.0%, readout: 0.00\n\
         turned by only -3.57 of the -10 degrees, since PERCENT is too small\n"
    );

    let said = run_with("level", &["--level", "2"], &shots(&[]), None, None).0.unwrap();
    assert_eq!(said, "frames: 0, shots: 0, cropped: 0.0%, readout: 0.00\n");
}

#[test]
fn a_bad_or_missing_angle_leaves_no_output() {
    let clip = shots(&[(2, 0.0)]);
    let bad = ["11", "-10.01", "NaN", "inf", "left", ""].map(|degrees| vec!["--level", degrees]);
    for flags in bad.into_iter().chain([vec!["--level"]]) {
        for readout in [None, Some("0.05")] {
            let (said, output) = run_with("no-angle", &flags, &clip, None, readout);
            assert!(said.is_err_and(|text| text.contains("from -10 to 10")) && output.is_none());
        }
    }
}

/// Older disks and memory cards have names in Latin-1.
#[cfg(target_os = "linux")]
#[test]
fn a_file_name_does_not_have_to_be_utf_8() {
    use std::{ffi::OsStr, os::unix::ffi::OsStrExt, path::Path};

    let folder = Path::new(env!("CARGO_TARGET_TMPDIR")).join("latin");
    let [input, output] =
        [b"g\xe4rten-1.y4m", b"g\xe4rten-2.y4m"].map(|name| folder.join(OsStr::from_bytes(name)));
    let _ = fs::remove_dir_all(&folder);
    fs::create_dir_all(&folder).unwrap();
    fs::write(&input, TINY).unwrap();

    let ran =
        Command::new(env!("CARGO_BIN_EXE_steadier")).arg(input).arg(&output).arg("10").output();
    assert!(ran.unwrap().status.success());
    assert_eq!(fs::read(output).unwrap(), TINY);
}
