// Passes the input to every viewer, a batch of whole records at a time.
part proofs/rewriting

import io
import system
import ./expected
import ./flaws { Flaws }
import ./map_folder { Viewer }
import ./outputs { Stream }
import ./records { Batch }
import ./viewers { Viewers }

pub data WriteError { cause: io.Error }

// Each viewer has the stream in the same position.
pub fn rewrite_all(take input: io.Reader, viewers: Viewers, edit streams: [Stream]) -> Flaws {
  proved require input.position() == 0 and input.end == system.no_limit
  proved require have_got([], viewers.all, streams)

  // Every viewer gets every record, once and in order, with its own IDs.
  claim every contents: List<u8> {
    if succeeds and io.holds(old input.name, contents) { have_got(contents, viewers.all, streams) }
  }

  // If it stops early, each has got the first of those records.
  claim every contents: List<u8> {
    if io.holds(old input.name, contents) { have_started(contents, viewers.all, streams) }
  }

  // A last line with no newline is always noticed, and nothing else is taken for one.
  claim every contents: List<u8> {
    if succeeds and io.holds(old input.name, contents) {
      result.is_cut_off == not expected.is_whole_records(contents)
    }
  }

  // Otherwise only whole lines were written, even if the input changed meanwhile.
  claim if succeeds and not result.is_cut_off { has_added_whole_records() }

  // Unless someone has a group map, a group field is just text, and so can't be garbled.
  with_groups = viewers.all.any(viewer => viewer.maps.groups is not none)
  var garbled_count = 0
  loop {
    invariant input.name == old input.name and input.end == system.no_limit
    invariant streams.size == viewers.all.size
    invariant has_added_whole_records()
    invariant every contents: List<u8> {
      if io.holds(input.name, contents) {
        input.position() <= contents.size
          and expected.is_whole_records(contents[..input.position()])
          and have_got(contents[..input.position()], viewers.all, streams)
      }
    }

    spec at = input.position()
    prove every contents: List<u8> {
      if io.holds(input.name, contents) { have_started(contents, viewers.all, streams) }
    } by {
      starts(contents, at, viewers.all)
    }

    size = wait_for_records(edit input)
    batch = Batch.parse(input.buffered()[..size], with_groups)
    prove every contents: List<u8> {
      if io.holds(input.name, contents) { goes_on(contents, at, batch.text, viewers.all) }
    } by {
      adds_batch(contents, at, batch.text, viewers.all)
    }

    if size > 0 { write_batch(batch, viewers, edit streams) }
    garbled_count += batch.garbled_count()
    if not batch.text.ends_with("\n") {
      return Flaws { garbled_count, with_groups, is_cut_off: size > 0 }
    }

    input.skip(size)
  }
}

pub spec fn has_added_whole_records() -> Bool {
  every Stream.add(_, text) returned _ { expected.is_whole_records(text) }
}

spec fn have_got(text: [u8], all: [Viewer], streams: [Stream]) -> Bool {
  streams.size == all.size
    and every at, viewer in all { streams[at].written == expected.stream(text, viewer.maps) }
}

spec fn have_started(text: [u8], all: [Viewer], streams: [Stream]) -> Bool {
  streams.size == all.size and every at, viewer in all {
    is_start_of(streams[at].written, expected.stream(text, viewer.maps))
  }
}

spec fn is_start_of(some_records: [u8], all_records: [u8]) -> Bool {
  some_records == all_records
    or (some_records.is_prefix_of(all_records) and expected.is_whole_records(some_records))
}

// Returns the size of the whole lines that are buffered, as soon as there are any. If the input
// ends first, it returns the size of what's left, which is a last line with no newline or nothing.
fn wait_for_records(edit input: io.Reader) -> Size {
  proved require input.end == system.no_limit
  claim input.name == old input.name and input.end == old input.end
  claim input.position() == (old input).position()
  claim if succeeds { result <= input.buffered().size }
  claim every contents: List<u8> {
    if succeeds and io.holds(input.name, contents) and input.position() <= contents.size {
      input.position() + result <= contents.size
        and contents[input.position()..][..result] == input.buffered()[..result]
        and (input.position() + result == contents.size
          or (result > 0 and input.buffered()[result - 1] == '\n'))
    }
  }

  var searched = 0
  while input.fill(searched + 1) > searched {
    if input.buffered()[searched..].find_last('\n') is some(last) { return searched + last + 1 }
    searched = input.buffered().size
  }

  searched
}

fn write_batch(batch: Batch, viewers: Viewers, edit streams: [Stream]) {
  proved require streams.size == viewers.all.size
  proved require batch.with_groups or every viewer in viewers.all { viewer.maps.groups is none }
  claim every at, viewer in viewers.all {
    streams[at].written == (old streams)[at].written + expected.stream(batch.text, viewer.maps)
      or (fails and streams[at].written == (old streams)[at].written)
  }

  claim if expected.is_whole_records(batch.text) { has_added_whole_records() }

  user_ids = batch.ids_of(:user)
  group_ids = batch.ids_of(:group)
  for at, viewer in viewers.all {
    proof if expected.is_whole_records(batch.text) { expected.joins(batch.text, [], viewer.maps) }
    views = viewers.translate(viewer, user_ids, group_ids)
    streams[at].add(batch.rewrite(views)) catch cause { fail WriteError { cause } }
  }
}
