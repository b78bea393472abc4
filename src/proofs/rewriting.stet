// Why the batches add up to the whole input, for rewriting.stet.
part of rewriting

proof fn starts(contents: [u8], at: Int, all: [Viewer]) {
  require 0 <= at <= contents.size, expected.is_whole_records(contents[..at])
  claim every viewer in all {
    is_start_of(
      expected.stream(contents[..at], viewer.maps.users.ranges),
      expected.stream(contents, viewer.maps.users.ranges),
    )
  } by {
    expected.joins(contents[..at], contents[at..], viewer.maps.users.ranges)
  }
}

spec fn goes_on(contents: [u8], at: Int, batch: [u8], all: [Viewer]) -> Bool {
  0 <= at and at + batch.size <= contents.size and every viewer in all {
    ranges = viewer.maps.users.ranges
    so_far = expected.stream(contents[..at + batch.size], ranges)
    so_far == expected.stream(contents[..at], ranges) + expected.stream(batch, ranges)
      and is_start_of(so_far, expected.stream(contents, ranges))
  }
}

proof fn adds_batch(contents: [u8], at: Int, batch: [u8], all: [Viewer]) {
  require 0 <= at, at + batch.size <= contents.size, contents[at..][..batch.size] == batch
  require expected.is_whole_records(contents[..at])
  require at + batch.size == contents.size or expected.is_whole_records(batch)
  claim goes_on(contents, at, batch, all)

  prove every viewer in all {
    expected.stream(contents[..at] + batch, viewer.maps.users.ranges)
      == expected.stream(contents[..at], viewer.maps.users.ranges)
        + expected.stream(batch, viewer.maps.users.ranges)
  } by {
    expected.joins(contents[..at], batch, viewer.maps.users.ranges)
  }

  if at + batch.size < contents.size { starts(contents, at + batch.size, all) }
}
