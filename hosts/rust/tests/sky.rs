//! Films a hedge under a sky that has nothing in it but noise.

mod common;

use common::footage::{Noise, Setup, USUAL};
use common::jolts::MIDDLE;
use common::paths::tremor_of;
use common::scenes::leaves;

const SKY: f64 = 210.0;
const NOISY: Setup = Setup { frames: 120, noise: Noise::Even(7.0), ..USUAL };

/// Puts a sky over all but the bottom fifth of a scene.
fn under_the_sky(
    setup: Setup,
    hedge: impl Fn(f64, f64, f64) -> f64,
) -> impl Fn(f64, f64, f64) -> f64 {
    move |x, y, index| if y > 0.3 * setup.size[1] as f64 { hedge(x, y, index) } else { SKY }
}

#[test]
fn a_hedge_under_a_noisy_sky_is_steadied() {
    for (setup, tremor) in
        [(NOISY, 16.0), (Setup { size: [640, 480], noise: Noise::Even(3.5), ..NOISY }, 8.0)]
    {
        let clip = setup.film(tremor_of(tremor), under_the_sky(setup, leaves(1)));
        assert_eq!(clip.restarts(), []);
        assert!(clip.mean_jolt_left(&clip.steadied(15), &MIDDLE) < 0.1);
    }
}

#[test]
fn a_cut_under_a_noisy_sky_is_the_only_restart() {
    let hedges = [leaves(1), leaves(2)];
    let hedge = |x, y, index: f64| hedges[index as usize / 60](x, y, index);
    assert_eq!(NOISY.film(tremor_of(16.0), under_the_sky(NOISY, hedge)).restarts(), [60]);
}

#[test]
fn nothing_but_noise_comes_back_unchanged() {
    let clip = NOISY.film(tremor_of(16.0), |_, _, _| SKY);
    assert_eq!(clip.restarts().len(), 119);
    assert!(clip.steadied(15) == clip.frames);
}
