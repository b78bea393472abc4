// Rewrites audit records. They're parsed once, and then written out for each viewer.
import ./expected
import ./fields
import ./ids { Id, IdMap, Range, View }
import ./syntax

// What a user field holds. A garbled value, such as a name, is one that no map could cover.
type Content = id(Id) | nobody | garbled

// A user field. `before` is all of the text since the previous one, up to this one's value.
data Field { before: [u8], name: [u8], value: [u8], content: Content }

// Some whole records, cut up at their user fields.
pub type Batch { pub readonly text: [u8], fields: List<Field>, rest: [u8] }
  // Nothing is lost or moved in cutting them up.
  claim @fields.flat_map(field => field.before + field.value) + @rest == @text
  claim every field in @fields { is_content_of(field.value, field.content) }
  // They're cut at just the right places, for any viewer.
  claim every ranges: List<Range> {
    joined(@fields, ranges) + @rest == expected.stream(@text, ranges)
  }

spec fn joined(parts: [Field], ranges: [Range]) -> [u8] {
  parts.flat_map(field => field.before + expected.value(field.name, field.value, ranges))
}

// A field's ID is the number that its digits spell.
spec fn is_content_of(value: [u8], content: Content) -> Bool {
  match content {
    :id(id) => ids.number_in(value) == id and not expected.names_nobody(value)
    :nobody => expected.names_nobody(value)
    :garbled => ids.number_in(value) is none and not expected.names_nobody(value)
  }
}

pub fn Batch.parse(text: [u8]) -> Batch {
  claim result.text == text

  var found = List<Field>(), done: Size = 0, start: Size = 0
  while start < text.size {
    spec reached = min(start, text.size)

    invariant done <= reached
    invariant found.flat_map(field => field.before + field.value) == text[..done]
    invariant every field in found { is_content_of(field.value, field.content) }
    invariant every ranges: List<Range> {
      joined(found, ranges) + text[done..reached] + expected.stream(text[reached..], ranges)
        == expected.stream(text, ranges)
    }

    record = text[start..][..text[start..].find_or_end('\n')]
    spans = fields.id_fields(record, with_groups: false)
    spec places = syntax.id_fields(record, false)
    spec earlier = found
    spec earlier_done = done
    for at, each in spans {
      spec from = if at == 0 { 0 } else { spans[at - 1].span.end }

      invariant done == if at == 0 { earlier_done } else { start + from }
      invariant found.flat_map(field => field.before + field.value) == text[..done]
      invariant every field in found { is_content_of(field.value, field.content) }
      invariant every ranges: List<Range> {
        joined(found, ranges)
            + text[done..start + from]
            + expected.record_from(record, from, places[at..], ranges)
          == joined(earlier, ranges) + text[earlier_done..start] + expected.record(record, ranges)
      }

      span = each.span
      value = record[span.value_start..span.end]
      found.push(Field {
        before: text[done..start + span.value_start],
        name: record[span.name_start..span.value_start - 1],
        value,
        content: content_of(value),
      })

      done = start + span.end
    }

    start += record.size + 1
  }

  Batch { text, fields: found, rest: text[done..] }
}

fn content_of(value: [u8]) -> Content {
  claim is_content_of(value, result)

  // Some programs log the unset ID as -1 or "unset", and an unknown user as ? or nothing.
  if value is "-1" | "unset" | "?" | "" { return :nobody }
  :id(ids.parse_number(value) else return :garbled)
}

pub spec fn Batch.mentions(self, id: Id) -> Bool {
  any field in @fields { field.content == :id(id) }
}

// Lists each ID once.
pub fn Batch.user_ids(self) -> List<Id> {
  claim every id: Id { result.has(id) == @mentions(id) }

  var distinct = Set<Id>()
  for at, field in @fields {
    invariant every id: Id {
      distinct.has(id) == any each in @fields[..at] { each.content == :id(id) }
    }

    if field.content is :id(id) { distinct.add(id) }
  }

  distinct.keys()
}

pub fn Batch.garbled_count(self) -> Size {
  claim result == @fields.count(
    field => not expected.names_nobody(field.value) and ids.number_in(field.value) is none
  )

  @fields.count(field => field.content is :garbled)
}

pub fn Batch.rewrite(self, views: Map<Id, View>) -> List<u8> {
  proved require every id: Id {
    if @mentions(id) { views.has(id) }
  }

  claim never panics
  claim result == @fields.flat_map(field => field.before + shown_value(field, views)) + @rest

  // Given right answers, a batch is rewritten just as the spec asks.
  claim every map: IdMap {
    if @is_answered(map, views) { result == expected.stream(@text, map.ranges) }
  } by {
    shows_expected(self, map, views)
  }

  var output = List<u8>()
  for field in @fields {
    output.extend(field.before)
    match view_of(field.content, views) {
      :unset => output.extend(field.value)
      :mapped(shown, _) => output.extend("{shown}")
      :overflow => {
        output.extend(overflow_prefix)
        output.extend(field.name)
        output.push('=')
        output.extend(field.value)
      }
    }
  }

  output.extend(@rest)
  output
}

// Whether `views` has the right answer for each ID in the batch.
pub spec fn Batch.is_answered(self, map: IdMap, views: Map<Id, View>) -> Bool {
  every id: Id {
    if @mentions(id) {
      views.get(id) is some(view) and ids.is_right(map.ranges, id, view)
    }
  }
}

const overflow_prefix = "{ids.overflow_id} orig_"

fn view_of(content: Content, views: Map<Id, View>) -> View {
  match content {
    :id(id) => views.get(id) else panic("every ID in the batch was translated")
    :nobody => :unset
    :garbled => :overflow
  }
}

// What a viewer reads in place of a field's value.
spec fn shown_value(field: Field, views: Map<Id, View>) -> [u8] {
  with_original = "65534 orig_".bytes + field.name + "=".bytes + field.value
  match field.content {
    :nobody => field.value
    :garbled => with_original
    :id(id) => match views.get(id) {
      some(:unset) => field.value
      some(:mapped(shown, _)) => "{shown}".bytes
      some(:overflow) | none => with_original
    }
  }
}

proof fn shows_expected(batch: Batch, map: IdMap, views: Map<Id, View>) {
  require batch.is_answered(map, views)
  claim batch.fields.flat_map(field => field.before + shown_value(field, views))
    == joined(batch.fields, map.ranges)

  prove every field in batch.fields {
    shown_value(field, views) == expected.value(field.name, field.value, map.ranges)
  }
}
