//! Runs the largest and the oddest frames that the library accepts.

mod common;

use common::passes::survey;
use steadier::garden::{self, Camera, Garden};
use stet_steady::{frame_size, Format, Pixels, Survey};

#[test]
fn the_largest_frame_is_steadied() {
    const SIDE: usize = 16_384;
    let (scene, small) = (Garden::new(1), garden::format(SIDE / 16, SIDE / 16));
    let enlarged = |x: f64| -> Vec<u8> {
        let frame = scene.film(&small, Camera { x, ..Camera::default() });
        let rows = frame.chunks(SIDE / 16).take(SIDE / 16);
        let bands = rows
            .map(|row| row.iter().flat_map(|&level| [level; 16]).collect::<Vec<_>>().repeat(16));
        bands.collect::<Vec<_>>().concat()
    };

    let format = Format { pixels: Pixels::Gray, ..garden::format(SIDE, SIDE) };
    let (still, jolted) = (enlarged(0.0), enlarged(9.0));
    let mut survey = Survey::new(&format).unwrap();
    survey.add(&still).unwrap();
    let motion = survey.add(&jolted).unwrap().motion.unwrap();
    assert!((motion.shift.x + 144.0).abs() < 0.5 && motion.shift.y.abs() < 0.5);
    survey.add(&still).unwrap();

    let plan = survey.plan(10).unwrap();
    let (mut first, mut second) = (vec![0; SIDE * SIDE], vec![0; SIDE * SIDE]);
    plan.render(0, &still, &mut first).unwrap();
    plan.render(1, &jolted, &mut second).unwrap();
    let differing = first.iter().zip(&second).filter(|(a, b)| a.abs_diff(**b) > 8).count();
    assert!(differing < SIDE * SIDE / 100);

    // The first frame was on its way to the second, so straightening it slides its top and its foot.
    let plan = survey.plan_with_readout(10, 1.0).unwrap();
    second.fill(0);
    plan.render(0, &still, &mut second).unwrap();
    assert!(second != first && !second.contains(&0) && plan.crop().unwrap() < 3.0);

    // Turning a square by 10 degrees loses 15% of each row.
    let plan = survey.plan_with_level(20, 10.0, None).unwrap();
    second.fill(0);
    plan.render(0, &still, &mut second).unwrap();
    assert!(plan.level().unwrap() == 10.0 && (15.0..16.5).contains(&plan.crop().unwrap()));
    assert!(second != first && !second.contains(&0));
}

#[test]
fn any_shape_rate_and_allowance_gives_every_frame_back() {
    let scene = Garden::new(2);
    let sides = [1, 2, 17, 18, 19, 47, 48, 49, 161, 1025, 16_384];
    let shapes = sides.into_iter().flat_map(|width| sides.map(|height| (width, height)));
    for (case, (width, height)) in
        shapes.filter(|(width, height)| width * height < 1 << 20).enumerate()
    {
        let frames_per_second = [30.0, 1000.0, f64::MIN_POSITIVE][case % 3];
        let format = Format { frames_per_second, ..garden::format(width, height) };
        let film = |index| scene.film(&format, Camera::trembling(f64::from(index) / 30.0, 3.0));
        let clip: Vec<_> = (0..4).map(film).collect();
        let (survey, _) = survey(&format, &clip);

        let plans = [0, 1, 100].into_iter().flat_map(|allowance| {
            let given = [-1.0, 1.0].map(|readout| survey.plan_with_readout(allowance, readout));
            given
                .into_iter()
                .chain([survey.plan(allowance)])
                .chain([survey.plan_with_level(allowance, 10.0, None)])
                .chain([survey.plan_with_level(allowance, -10.0, Some(1.0))])
                .map(move |plan| (allowance, plan.unwrap()))
        });
        for (allowance, plan) in plans {
            assert!((0.0..=allowance as f64).contains(&plan.crop().unwrap()));
            for (index, frame) in clip.iter().enumerate() {
                // The garden has no black in it, so a zero would be a byte that wasn't written.
                let mut output = vec![0; frame_size(&format).unwrap()];
                plan.render(index, frame, &mut output).unwrap();
                assert!(!output.contains(&0), "{width} by {height}");
            }
        }
        assert!(survey.plan(-1).is_err() && survey.plan(101).is_err());
    }
}
