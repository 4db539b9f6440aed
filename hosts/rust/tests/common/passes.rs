//! Runs a whole clip through each of the library's two passes.

use super::on_every_core;
use stet_steady::{Format, Motion, Plan, Survey};

pub type Frames = Vec<Vec<u8>>;

/// Returns the survey, and the motion that it measured for each frame.
pub fn survey(format: &Format, frames: &[Vec<u8>]) -> (Survey, Vec<Option<Motion>>) {
    let mut survey = Survey::new(format).unwrap();
    let motions = frames.iter().map(|frame| survey.add(frame).unwrap().motion).collect();
    (survey, motions)
}

/// Returns the frames at which smoothing restarted, apart from the first.
pub fn restarts(motions: &[Option<Motion>]) -> Vec<usize> {
    (1..motions.len()).filter(|&index| motions[index].is_none()).collect()
}

pub fn has_no_readout(plan: &Plan) -> bool {
    (0..plan.frame_count().unwrap()).all(|index| plan.readout(index).unwrap() == 0.0)
}

pub fn render(plan: &Plan, frames: &[Vec<u8>]) -> Frames {
    on_every_core(frames.len(), |index| render_frame(plan, index, &frames[index]))
}

pub fn render_frame(plan: &Plan, index: usize, source: &[u8]) -> Vec<u8> {
    let mut output = vec![0; source.len()];
    plan.render(index, source, &mut output).unwrap();
    output
}
