//! Films with a rolling shutter, and looks at how straight and how still the frames come out.

mod common;

use common::rolling::{digest, dog, leaves, render, tremor, Clip, CORNERS, MIDDLE};
use steadier::garden::Camera;

/// The crops and the digests are from before frames could be straightened.
#[test]
fn a_clip_without_wobble_is_only_steadied() {
    let check = |clip: Clip, crop: f64, bytes: u64| {
        let plan = clip.survey().plan(10).unwrap();
        assert_eq!((plan.crop().unwrap(), digest(&render(&plan, &clip.frames))), (crop, bytes));
    };
    check(Clip::film(120, 0.0, tremor, leaves(1)), 5.741422458776335, 0x258d_07b2_50d2_699f);
    check(Clip::film(120, 0.0, tremor, dog()), 5.742263626503242, 0x006d_4294_0876_bd1d);
    let tripod = Clip::film(120, 0.7, |_| Camera::default(), leaves(1));
    check(tripod, 0.000937961907399032, 0x9f94_7878_57aa_73a0);
}

#[test]
fn steadying_alone_leaves_the_corners_wobbling() {
    let clip = Clip::film(120, 0.7, tremor, leaves(1));
    for spots in [&MIDDLE[..], &CORNERS] {
        assert!((21.0..24.0).contains(&clip.jolt(&clip.frames, spots)));
    }
    let (middle, corners) = clip.jolt_left(&clip.survey().plan(10).unwrap());
    assert!(middle < 0.05 && corners > 0.35);
}
