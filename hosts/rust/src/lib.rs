//! A small caller of the steady library.

pub mod garden;
