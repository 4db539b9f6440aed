//! What the tests share. A `footage::Setup` films one of the `scenes` along one of the `paths`, and
//! the `Footage` then says how well that was measured and steadied, without the library's help.

// Each file of tests uses only some of this.
#![allow(dead_code)]

pub mod footage;
pub mod jolts;
pub mod passes;
pub mod paths;
pub mod rulers;
pub mod scenes;

/// Returns what `make` gives for each index below `count`.
pub fn on_every_core<T: Send>(count: usize, make: impl Fn(usize) -> T + Sync) -> Vec<T> {
    let cores = std::thread::available_parallelism().map_or(1, usize::from);
    let make = &make;
    std::thread::scope(|scope| {
        let share = move |core| count * core / cores..count * (core + 1) / cores;
        let start = |core| scope.spawn(move || Vec::from_iter(share(core).map(make)));
        let workers: Vec<_> = (0..cores).map(start).collect();
        workers.into_iter().flat_map(|worker| worker.join().unwrap()).collect()
    })
}
