//! A small caller of the steady library.

pub mod garden;
pub mod y4m;

/// Runs the README's example as a test.
#[cfg(doctest)]
#[doc = include_str!("../../../README.md")]
struct Readme;
