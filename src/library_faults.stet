// What's done when the library gets something wrong.

pub data LibraryFault { message: Text }

// A library that fails this often at one job, reading the maps or a lookup, isn't going to manage
// it.
pub const max_attempts = 3

// Repeats `job` while it fails with a LibraryFault, and passes on the last attempt's.
pub fn retry<T, E>(job: fn() -> T fails LibraryFault | E) -> T {
  for _ in 1..max_attempts {
    return job() catch LibraryFault(_) { continue }
  }

  job()
}
