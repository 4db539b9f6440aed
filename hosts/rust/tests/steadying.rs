//! Runs whole clips through both passes, and looks only at the frames that come out.

mod common;

use common::passes::{render, render_frame, survey, Frames};
use steadier::garden::{self, Camera, Garden};
use stet_steady::{frame_size, Format, Motion, Pixels};

fn steadied(format: &Format, clip: &Frames, allowance: i64) -> Frames {
    let plan = survey(format, clip).0.plan(allowance).unwrap();
    assert_eq!(plan.frame_count().unwrap(), clip.len());
    assert!(plan.crop().unwrap() <= allowance as f64);
    render(&plan, clip)
}

/// Films a tremor of `size` pixels, during a pan of `speed` pixels a frame.
fn shaky_clip(scene: &Garden, format: &Format, frames: usize, size: f64, speed: f64) -> Frames {
    let film = |index: usize| {
        let camera = Camera::trembling(index as f64 / 30.0, size);
        scene.film(format, Camera { x: camera.x + speed * index as f64, ..camera })
    };
    (0..frames).map(film).collect()
}

fn mean_difference(a: &[u8], b: &[u8]) -> f64 {
    a.iter().zip(b).map(|(a, b)| f64::from(a.abs_diff(*b))).sum::<f64>() / a.len() as f64
}

#[test]
fn a_trembling_view_holds_still_in_brightness_and_in_color() {
    let format = garden::format(641, 361);
    let clip = shaky_clip(&Garden::new(1), &format, 150, 10.0, 0.0);
    let output = steadied(&format, &clip, 12);
    for part in [0..641 * 361, 641 * 361..clip[0].len()] {
        let change = |clip: &Frames, index: usize| {
            mean_difference(&clip[index][part.clone()], &clip[75][part.clone()])
        };
        let before = (40..110).map(|index| change(&clip, index)).sum::<f64>() / 70.0;
        assert!((40..110).all(|index| change(&output, index) < before / 6.0));
    }
}

#[test]
fn a_pan_keeps_its_speed_right_up_to_a_cut() {
    let format = garden::format(640, 360);
    let mut clip = shaky_clip(&Garden::new(1), &format, 60, 10.0, 5.0);
    clip.extend(shaky_clip(&Garden::new(2), &format, 60, 10.0, -3.0));
    let size = 1.0 - survey(&format, &clip).0.plan(12).unwrap().crop().unwrap() / 100.0;
    for (index, motion) in survey(&format, &steadied(&format, &clip, 12)).1.iter().enumerate() {
        assert_eq!(motion.is_none(), index % 60 == 0);
        let Some(Motion { shift, roll }) = motion else { continue };
        let speed = if index < 60 { 5.0 } else { -3.0 };
        assert!((shift.x * size + speed).abs() < 0.3 && shift.y.abs() < 0.3, "{index}: {shift:?}");
        assert!(roll.abs() < 0.0005);
    }
}

/// Red is each pixel's own column and blue is its row, so the output shows where it came from.
fn with_coordinates(frame: &[u8]) -> Vec<u8> {
    (0..256 * 200).flat_map(|at| [(at % 256) as u8, frame[at], (at / 256) as u8]).collect()
}

#[test]
fn a_violent_shake_never_shows_the_outside_or_crops_too_much() {
    let filmed = garden::format(256, 200);
    let clip = shaky_clip(&Garden::new(1), &filmed, 40, 22.0, 2.0);
    let clip = clip.iter().map(|frame| with_coordinates(frame)).collect();
    for allowance in [1, 5, 10, 25] {
        let output = steadied(&Format { pixels: Pixels::Rgb, ..filmed }, &clip, allowance);
        assert!(output != clip);
        let least = |side: f64| (side * (1.0 - allowance as f64 / 100.0)).floor() as i32;
        for frame in &output {
            let from = |x: usize, y: usize, part: usize| i32::from(frame[3 * (256 * y + x) + part]);
            let across = (0..200).map(|y| (0..256).map(|x| from(x, y, 0)).collect::<Vec<_>>());
            let down = (0..256).map(|x| (0..200).map(|y| from(x, y, 2)).collect::<Vec<_>>());
            for line in across.chain(down) {
                let last = line.len() - 1;
                assert!(line[last] - line[0] >= least(last as f64));

                // A black border or a wrapped row would jump, and a smeared edge would stand still.
                assert!(line.windows(3).all(|near| (1..=2).contains(&(near[2] - near[0]))));
            }
        }
    }
}

#[test]
fn every_layout_of_pixels_gives_the_same_picture() {
    let i420 = garden::format(320, 180);
    let clip = shaky_clip(&Garden::new(1), &i420, 10, 6.0, 0.0);
    let expected = steadied(&i420, &clip, 10);
    for pixels in [Pixels::Gray, Pixels::Rgb, Pixels::Rgba, Pixels::Nv12] {
        let convert = |frame: &Vec<u8>| -> Vec<u8> {
            let (levels, colors) = frame.split_at(320 * 180);
            let (u, v) = colors.split_at(colors.len() / 2);
            let interleaved = u.iter().zip(v).flat_map(|(&u, &v)| [u, v]);
            match pixels {
                Pixels::Rgb => levels.iter().flat_map(|&level| [level; 3]).collect(),
                Pixels::Rgba => levels.iter().flat_map(|&y| [y, y, y, 255]).collect(),
                Pixels::Nv12 => levels.iter().copied().chain(interleaved).collect(),
                _ => levels.to_vec(),
            }
        };
        let format = Format { pixels, ..i420 };
        assert_eq!(frame_size(&format).unwrap(), convert(&clip[0]).len());
        let output = steadied(&format, &clip.iter().map(convert).collect(), 10);
        assert!(output == expected.iter().map(convert).collect::<Frames>(), "{pixels:?}");
    }
}

#[test]
fn color_stays_with_brightness_when_frames_are_straightened() {
    // U is the brightness over again, and the scene is soft enough to survive being halved.
    let (scene, format) = (Garden::new(1), garden::format(640, 360));
    let film = |index: i32| {
        let camera = |delay| Camera::trembling((f64::from(index) + delay) / 30.0, 14.0);
        garden::film_by_rows(&format, -0.9, camera, |x, y, _| scene.color(x / 4.0, y / 4.0, 0))
    };
    let clip: Frames = (0..30).map(film).collect();
    let plan = survey(&format, &clip).0.plan(20).unwrap();
    assert!(plan.readout(0).unwrap() < -0.8);
    for (index, source) in clip.iter().enumerate() {
        let frame = render_frame(&plan, index, source);
        let halved = (0..320 * 180).map(|at| {
            let corner = at / 320 * 2 * 640 + at % 320 * 2;
            ([0, 1, 640, 641].map(|next| u16::from(frame[corner + next])).iter().sum::<u16>() / 4)
                as u8
        });
        let difference = mean_difference(&halved.collect::<Vec<_>>(), &frame[640 * 360..]);
        assert!(difference < 1.5, "{difference}");
    }
}

#[test]
fn threads_can_share_a_plan() {
    let format = garden::format(320, 180);
    let clip = shaky_clip(&Garden::new(1), &format, 24, 6.0, 1.0);
    let expected = steadied(&format, &clip, 10);
    let plan = survey(&format, &clip).0.plan(10).unwrap();
    std::thread::scope(|scope| {
        for stride in [1, 5, 7, 11] {
            let (plan, clip, expected) = (&plan, &clip, &expected);
            scope.spawn(move || {
                for index in (0..240).map(|count| count * stride % 24) {
                    assert!(render_frame(plan, index, &clip[index]) == expected[index]);
                }
            });
        }
    });
}

/// Returns how much the frames of a clip differ from its first, at most.
fn worst_change(clip: &Frames) -> f64 {
    clip.iter().map(|frame| mean_difference(frame, &clip[0])).fold(0.0, f64::max)
}

#[test]
fn a_slight_tremor_in_front_of_a_trellis_is_steadied() {
    let (leaves, format) = (Garden::new(1), garden::format(640, 360));
    let trellis = |x: f64, y: f64, part: usize| {
        let slat = |along: f64| (4.0 * (along / 7.0).sin() - 1.5).clamp(0.0, 1.0);
        let (cover, behind) = (slat(x + y).max(slat(x - y)), leaves.color(x, y, part));
        behind + cover * ([220.0, 128.0, 128.0][part] - behind)
    };
    let camera = |index| Camera::trembling(f64::from(index) / 30.0, 3.0);
    let clip: Frames = (0..45).map(|index| garden::film(&format, camera(index), trellis)).collect();
    let (before, after) = (worst_change(&clip), worst_change(&steadied(&format, &clip, 15)));
    assert!(after < before / 3.0, "{before} became {after}");
}

/// Returns how much the bottom of the picture ever differs from the first frame's. A subject that
/// stays above it can only change it by pulling the picture.
fn worst_change_at_foot(format: &Format, clip: &Frames) -> f64 {
    let (width, height) = (format.width as usize, format.height as usize);
    let foot = width * (height - height / 10)..width * height;
    worst_change(&clip.iter().map(|frame| frame[foot.clone()].to_vec()).collect())
}

#[test]
fn a_bird_above_a_hedge_does_not_move_a_still_picture() {
    let (scene, format) = (Garden::new(1), garden::format(640, 360));
    let film = |index: i32| {
        let bird = 15.0 * (f64::from(index) / 3.0).sin();
        garden::film(&format, Camera::default(), |x, y, part| {
            if ((x - bird) / 45.0).hypot((y + 110.0) / 25.0) < 1.0 {
                scene.color(x - bird + 900.0, y, part)
            } else if y > 140.0 {
                scene.color(x, y, part)
            } else {
                220.0
            }
        })
    };
    let change =
        worst_change_at_foot(&format, &steadied(&format, &(0..45).map(film).collect(), 15));
    assert!(change < 5.0, "{change}");
}

#[test]
fn a_cat_at_dusk_does_not_move_a_still_picture() {
    let (scene, format) = (Garden::new(1), garden::format(640, 360));
    let film = |index: i32| {
        let cat = 25.0 * (f64::from(index) / 3.0).sin();
        garden::film(&format, Camera::default(), |x, y, part| {
            let is_cat = ((x - cat) / 170.0).hypot(y / 140.0) < 1.0;
            let color = scene.color(if is_cat { x - cat + 900.0 } else { x }, y, part);
            let noise = ((x * 12.9898 + y * 78.233 + f64::from(index)).sin() * 43758.5453).fract();
            30.0 + 0.2 * color + 14.0 * noise
        })
    };
    let plan = survey(&format, &Frames::from_iter((0..45).map(film))).0.plan(15).unwrap();
    assert!(plan.crop().unwrap() < 0.2, "{:?}", plan.crop());
}
