//! Films a garden with a detailed banner fixed over the bottom quarter of every frame.

mod common;

use common::footage::{Setup, HEIGHT, USUAL, WIDTH};
use common::jolts::MIDDLE;
use common::paths::tremor_of;
use common::scenes::leaves;
use steadier::garden::Camera;

#[test]
fn a_banner_does_not_hide_a_cut_in_a_tremor() {
    let (setup, path) = (Setup { frames: 120, ..USUAL }, tremor_of(16.0));
    let (gardens, banner) = ([leaves(1), leaves(2)], leaves(4));
    let top = WIDTH * HEIGHT * 3 / 4;
    let clip = setup.record(path, |index| {
        let view = setup.expose(path, &gardens[index / 60], index);
        [&view[..top], &setup.expose(|_| Camera::default(), &banner, index)[top..]].concat()
    });
    assert_eq!(clip.restarts(), [60]);
    let left = clip.mean_jolt_left(&clip.steadied(15), &MIDDLE);
    assert!(left < 0.05, "{left}");
}
