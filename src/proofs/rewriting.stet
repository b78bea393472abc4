// Why the batches add up to the whole input, for rewriting.stet.
part of rewriting

proof fn starts(contents: [u8], at: Int, all: [Viewer]) {
  require 0 <= at <= contents.size, expected.is_whole_records(contents[..at])
  claim every viewer in all {
    is_start_of(
      expected.stream(contents[..at], viewer.maps),
      expected.stream(contents, viewer.maps),
    )
  } by {
    expected.joins(contents[..at], contents[at..], viewer.maps)
  }
}

spec fn goes_on(contents: [u8], at: Int, batch: [u8], all: [Viewer]) -> Bool {
  0 <= at and at + batch.size <= contents.size and every viewer in all {
    maps = viewer.maps
    so_far = expected.stream(contents[..at + batch.size], maps)
    so_far == expected.stream(contents[..at], maps) + expected.stream(batch, maps)
      and is_start_of(so_far, expected.stream(contents, maps))
  }
}

proof fn adds_batch(contents: [u8], at: Int, batch: [u8], all: [Viewer]) {
  require 0 <= at, at + batch.size <= contents.size, contents[at..][..batch.size] == batch
  require expected.is_whole_records(contents[..at])
  require at + batch.size == contents.size or expected.is_whole_records(batch)
  claim goes_on(contents, at, batch, all)

  prove every viewer in all {
    expected.stream(contents[..at] + batch, viewer.maps)
      == expected.stream(contents[..at], viewer.maps) + expected.stream(batch, viewer.maps)
  } by {
    expected.joins(contents[..at], batch, viewer.maps)
  }

  if at + batch.size < contents.size { starts(contents, at + batch.size, all) }
}
