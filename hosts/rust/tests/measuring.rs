//! Compares what the library measures with how the camera really moved.

use steadier::garden::{self, Camera, Garden};
use stet_steady::{stet, Format, Motion, Problem, Survey};

/// Returns how far wrong a motion puts a point that's `radius` from the middle, at most, in pixels.
fn error(motion: &Motion, before: Camera, after: Camera, radius: f64) -> f64 {
    let (sin, cos) = after.roll.sin_cos();
    let (x, y) = (before.x - after.x, before.y - after.y);
    let shift = (motion.shift.x - (cos * x + sin * y)).hypot(motion.shift.y - (cos * y - sin * x));
    shift + radius * (motion.roll - (before.roll - after.roll)).abs()
}

/// Films a tremor with `film`, which is given each frame's number, and returns the worst error.
fn worst_error(format: &Format, frames: usize, film: impl Fn(usize, Camera) -> Vec<u8>) -> f64 {
    let width = format.width as f64;
    let camera = |index: usize| Camera::trembling(index as f64 / 30.0, width / 30.0);
    let mut survey = Survey::new(format).unwrap();
    survey.add(&film(0, camera(0))).unwrap();
    let errors = (1..frames).map(|index| {
        let measurement = survey.add(&film(index, camera(index))).unwrap();
        let motion = measurement.motion.unwrap_or_else(|| panic!("frame {index} was lost"));
        error(&motion, camera(index - 1), camera(index), width / 2.0)
    });
    let worst = errors.fold(0.0, f64::max);
    println!("the worst error is {worst:.3} pixels");
    worst
}

#[test]
fn a_tremor_is_measured_to_a_fifth_of_a_pixel() {
    let scene = Garden::new(1);
    for (width, height) in [(640, 360), (721, 1281), (1920, 1080)] {
        let format = garden::format(width, height);
        assert!(worst_error(&format, 12, |_, camera| scene.film(&format, camera)) < 0.2);
    }
}

#[test]
fn noise_and_a_flickering_exposure_make_little_difference() {
    let (scene, format) = (Garden::new(2), garden::format(640, 360));
    let film = |index: usize, camera| {
        let gain = [0.5, 0.65, 0.4][index % 3];
        garden::film(&format, camera, |x, y, part| {
            let noise = ((x * 12.9898 + y * 78.233).sin() * 43758.5453).fract();
            gain * scene.color(x, y, part) + 10.0 * noise
        })
    };
    assert!(worst_error(&format, 30, film) < 0.4);
}

#[test]
fn every_cut_is_noticed_even_under_a_date_stamp() {
    let (scene, format) = (Garden::new(3), garden::format(640, 360));
    let mut survey = Survey::new(&format).unwrap();
    let stamp = scene.film(&format, Camera { y: 1500.0, ..Camera::default() });
    for index in 0..40 {
        let camera = Camera { x: 900.0 * index as f64, y: 500.0 * index as f64, roll: 0.0 };
        let mut frame = scene.film(&format, camera);
        for start in (310..350).map(|row| row * 640 + 380) {
            frame[start..start + 240].copy_from_slice(&stamp[start..start + 240]);
        }
        assert!(survey.add(&frame).unwrap().motion.is_none(), "cut {index} was missed");
    }
}

/// Lists the cuts that are missed among 80 unrelated views. `cover` is given a frame's number and a
/// pixel's column and row, and returns the level that hides the garden there, if any does.
fn missed_cuts(
    width: usize,
    height: usize,
    cover: impl Fn(usize, usize, usize) -> Option<u8>,
) -> Vec<usize> {
    let (scene, format) = (Garden::new(3), garden::format(width, height));
    let mut survey = Survey::new(&format).unwrap();
    let is_missed = |&index: &usize| {
        let camera = Camera { x: 900.0 * index as f64, y: 500.0 * index as f64, roll: 0.0 };
        let mut frame = scene.film(&format, camera);
        for (at, level) in frame[..width * height].iter_mut().enumerate() {
            *level = cover(index, at % width, at / width).unwrap_or(*level);
        }
        survey.add(&frame).unwrap().motion.is_some()
    };
    (0..80).filter(is_missed).collect()
}

/// A strong edge reaches many patches in the smaller pictures, where a blurred frame is tracked.
#[test]
fn a_cut_is_not_taken_for_a_blur_inside_a_black_border_or_under_the_same_sky() {
    let border = |_, x, y| (!(100..220).contains(&x) || !(23..158).contains(&y)).then_some(0);
    assert_eq!(missed_cuts(320, 180, border), []);

    let sky = |index, _, y| (y < 100 + index * 7 % 20).then_some(230);
    assert_eq!(missed_cuts(320, 180, sky), []);

    // With only 40 patches, it takes little for eight to agree by chance.
    let sky = |index, _, y| (y < 70 + index * 7 % 12).then_some(230);
    assert_eq!(missed_cuts(200, 112, sky), []);
}

#[test]
fn bad_arguments_come_back_as_errors() {
    assert!(Survey::new(&garden::format(0, 360)).is_err());
    assert!(Survey::new(&Format { frames_per_second: f64::NAN, ..garden::format(8, 8) }).is_err());

    let mut survey = Survey::new(&garden::format(8, 8)).unwrap();
    assert!(matches!(survey.add(&[0; 95]), Err(stet::Error::Failed(Problem::WrongSize(_)))));
    assert!(survey.add(&[0; 96]).is_ok());
}

/// Films a garden in which everything left of `edge` is a subject that has moved by `x`, `y`.
fn with_subject(scene: &Garden, camera: Camera, edge: f64, (x, y): (f64, f64)) -> Vec<u8> {
    garden::film(&garden::format(640, 360), camera, |across, down, part| {
        if across < edge {
            scene.color(across - x + 1000.0, down - y, part)
        } else {
            scene.color(across, down, part)
        }
    })
}

#[test]
fn a_swaying_bush_is_ignored() {
    let scene = Garden::new(4);
    let film = |index: usize, camera| {
        let phase = index as f64 / 3.0;
        with_subject(&scene, camera, -100.0, (9.0 * phase.sin(), 9.0 * phase.cos()))
    };
    assert!(worst_error(&garden::format(640, 360), 40, film) < 0.3);
}

#[test]
fn a_subject_that_walks_in_is_ignored_even_once_it_fills_most_of_the_picture() {
    let scene = Garden::new(5);
    let film = |index: usize, camera| {
        let x = 6.0 * index as f64;
        with_subject(&scene, camera, x - 340.0, (x, 4.0 * (index as f64).sin()))
    };
    assert!(worst_error(&garden::format(640, 360), 70, film) < 0.5);
}

/// A decoder repeats a frame to keep the rate even, and a second encoding makes it not quite equal.
#[test]
fn a_repeated_frame_does_not_turn_a_large_subject_into_the_background() {
    let (scene, format) = (Garden::new(5), garden::format(640, 360));
    let mut survey = Survey::new(&format).unwrap();
    let camera = |index: usize| Camera::trembling(index as f64 / 30.0, 20.0);
    for index in 0..70 {
        let x = 6.0 * index as f64;
        let frame = with_subject(&scene, camera(index), x - 340.0, (x, 0.0));
        if let Some(motion) = survey.add(&frame).unwrap().motion {
            let error = error(&motion, camera(index - 1), camera(index), 320.0);
            assert!(error < 0.5, "frame {index} is out by {error}");
        }
        if index == 65 {
            survey.add(&frame.iter().map(|level| level & !1).collect::<Vec<_>>()).unwrap();
        }
    }
}

#[test]
fn a_phone_is_followed_through_blur_and_a_rolling_shutter_under_a_noisy_sky() {
    let (scene, format) = (Garden::new(6), garden::format(640, 360));

    // Each row is exposed for a third of a frame's time, and the last starts 0.6 of a frame late.
    let film = |index: usize, _| {
        let mut frame = vec![128; 640 * 360 * 3 / 2];
        for (row, levels) in frame.chunks_mut(640).take(360).enumerate() {
            let y = row as f64 - 179.5;
            let cameras = [-0.13, -0.065, 0.0, 0.065, 0.13].map(|moment| {
                Camera::trembling((index as f64 + moment + 0.6 * y / 360.0) / 30.0, 640.0 / 30.0)
            });
            for (column, level) in levels.iter_mut().enumerate() {
                let x = column as f64 - 319.5;
                let seen = cameras.iter().map(|camera| {
                    let (x, y) = (camera.x + x - camera.roll * y, camera.y + y + camera.roll * x);
                    if y < -30.0 {
                        220.0
                    } else {
                        scene.color(x, y, 0)
                    }
                });
                let noise = ((x * 12.9898 + y * 78.233 + index as f64).sin() * 43758.5453).fract();
                *level = (seen.sum::<f64>() / 5.0 + 4.0 * noise) as u8;
            }
        }
        frame
    };
    assert!(worst_error(&format, 30, film) < 3.0);
}
