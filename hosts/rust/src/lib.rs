//! A small caller of the steady library.

pub mod garden;
pub mod y4m;
