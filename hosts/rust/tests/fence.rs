//! Films a bush before plain boards, which have nothing on them for a patch to be tracked by.

mod common;

use common::footage::{Footage, USUAL};
use common::jolts::MIDDLE;
use common::paths::{tremor_of, wave};
use common::scenes::leaves;

#[derive(Clone, Copy)]
struct Fence {
    is_upright: bool,
    /// Whether there's a lawn in the bottom 60 rows.
    has_lawn: bool,
    /// How far the bush sways across and down, if there is one.
    sway: Option<[f64; 2]>,
}

const FENCE: Fence = Fence { is_upright: true, has_lawn: false, sway: Some([30.0, 10.0]) };

impl Fence {
    fn film(self, tremor: f64) -> Footage {
        let (bush, lawn) = (leaves(1), leaves(2));
        let place =
            |time| self.sway.map(|[x, y]| [x * wave(time, 1.5, 0.0), y * wave(time, 2.0, 0.0)]);
        let places: Vec<_> = (0..USUAL.frames).map(|index| place(index as f64)).collect();
        USUAL.film(tremor_of(tremor), |x, y, index| match places[index as usize] {
            Some([across, down]) if (x - across).abs() < 160.0 && (y - down).abs() < 120.0 => {
                bush(x - across, y - down, index)
            }
            _ if self.has_lawn && y > 300.0 => lawn(x, y, index),
            _ => {
                // There's a gap of 5 pixels in every 60.
                let from_gap = (if self.is_upright { x } else { y } + 27.5).rem_euclid(60.0) - 30.0;
                150.0 - 100.0 * (3.0 - from_gap.abs()).clamp(0.0, 1.0)
            }
        })
    }
}

#[test]
fn a_swaying_bush_does_not_move_the_boards() {
    for is_upright in [false, true] {
        for (tremor, most) in [(0.0, 5.0), (4.0, 15.0)] {
            let clip = Fence { is_upright, ..FENCE }.film(tremor);
            let range = clip.range(&clip.steadied(15));
            assert!(range.iter().all(|&pixels| pixels < most), "{range:?}");
        }
    }
}

#[test]
fn above_a_lawn_a_motion_is_the_fences_or_there_is_none() {
    for tremor in [4.0, 16.0] {
        assert_eq!(Fence { has_lawn: true, ..FENCE }.film(tremor).out_by(3.0), []);
    }
}

#[test]
fn a_lawn_or_a_bush_that_keeps_still_is_enough_to_steady_by() {
    for (has_lawn, sway) in [(true, None), (false, Some([0.0, 0.0]))] {
        let clip = Fence { has_lawn, sway, ..FENCE }.film(4.0);
        assert_eq!(clip.restarts(), []);
        assert!(clip.mean_jolt_left(&clip.steadied(15), &MIDDLE) < 0.1);
    }
}

#[test]
fn a_lawn_tells_a_bush_that_only_sways_along_the_boards() {
    for (is_upright, sway) in [(true, [0.0, 20.0]), (false, [30.0, 0.0])] {
        let clip = Fence { is_upright, has_lawn: true, sway: Some(sway) }.film(4.0);
        assert_eq!(clip.out_by(3.0), []);
        assert!(clip.restarts().len() <= 5);
    }
}
