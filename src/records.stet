// Rewrites audit records. They're parsed once, and then written out for each viewer.
import ./expected
import ./fields
import ./ids { Id, IdKind, IdMap, View }
import ./syntax
import ./viewer_maps { Maps, Views }

// What a field holds. A garbled value, such as a name, is one that no map could cover.
type Content = id(Id) | nobody | garbled

// A user or group field. `before` is all of the text since the previous one, up to this one's
// value.
data Field { before: [u8], kind: IdKind, name: [u8], value: [u8], content: Content }

// Some whole records, cut up at their user fields, and at their group fields if `with_groups`.
pub type Batch {
  pub readonly text: [u8],
  pub readonly with_groups: Bool,
  fields: List<Field>,
  rest: [u8],
}
  // Nothing is lost or moved in cutting them up.
  claim @fields.flat_map(field => field.before + field.value) + @rest == @text
  claim every field in @fields { is_content_of(field.value, field.content) }
  // They're cut at just the right places, for any viewer whose fields were looked for.
  claim every maps: Maps {
    if @with_groups or maps.groups is none {
      joined(@fields, maps) + @rest == expected.stream(@text, maps)
    }
  }

spec fn joined(parts: [Field], maps: Maps) -> [u8] {
  parts.flat_map(
    field => field.before + expected.field_value(field.kind, field.name, field.value, maps)
  )
}

// A field's ID is the number that its digits spell.
spec fn is_content_of(value: [u8], content: Content) -> Bool {
  match content {
    :id(id) => ids.number_in(value) == id and not expected.names_nobody(value)
    :nobody => expected.names_nobody(value)
    :garbled => ids.number_in(value) is none and not expected.names_nobody(value)
  }
}

pub fn Batch.parse(text: [u8], with_groups: Bool) -> Batch {
  claim result.text == text and result.with_groups == with_groups

  var found = List<Field>(), done: Size = 0, start: Size = 0
  while start < text.size {
    spec reached = min(start, text.size)

    invariant done <= reached
    invariant found.flat_map(field => field.before + field.value) == text[..done]
    invariant every field in found { is_content_of(field.value, field.content) }
    invariant every maps: Maps {
      if with_groups or maps.groups is none {
        joined(found, maps) + text[done..reached] + expected.stream(text[reached..], maps)
          == expected.stream(text, maps)
      }
    }

    record = text[start..][..text[start..].find_or_end('\n')]
    spans = fields.id_fields(record, with_groups)
    spec places = syntax.id_fields(record, with_groups)
    prove every maps: Maps {
      if with_groups or maps.groups is none {
        expected.record_from(record, 0, places, maps) == expected.record(record, maps)
      }
    } by {
      if maps.groups is none { expected.leaves_groups_alone(record, maps) }
    }

    spec earlier = found
    spec earlier_done = done
    for at, each in spans {
      spec from = if at == 0 { 0 } else { spans[at - 1].span.end }

      invariant done == if at == 0 { earlier_done } else { start + from }
      invariant found.flat_map(field => field.before + field.value) == text[..done]
      invariant every field in found { is_content_of(field.value, field.content) }
      invariant every maps: Maps {
        joined(found, maps)
            + text[done..start + from]
            + expected.record_from(record, from, places[at..], maps)
          == joined(earlier, maps)
            + text[earlier_done..start]
            + expected.record_from(record, 0, places, maps)
      }

      span = each.span
      value = record[span.value_start..span.end]
      found.push(Field {
        before: text[done..start + span.value_start],
        kind: each.kind,
        name: record[span.name_start..span.value_start - 1],
        value,
        content: content_of(value),
      })

      done = start + span.end
    }

    start += record.size + 1
  }

  Batch { text, with_groups, fields: found, rest: text[done..] }
}

fn content_of(value: [u8]) -> Content {
  claim is_content_of(value, result)

  // Some programs log the unset ID as -1, "unset" or "n/a", and an unknown user as ? or nothing.
  if value is "-1" | "unset" | "n/a" | "?" | "" { return :nobody }
  :id(ids.parse_number(value) else return :garbled)
}

pub spec fn Batch.mentions(self, kind: IdKind, id: Id) -> Bool {
  any field in @fields { field.kind == kind and field.content == :id(id) }
}

// Lists each ID of one kind once.
pub fn Batch.ids_of(self, kind: IdKind) -> List<Id> {
  claim every id: Id { result.has(id) == @mentions(kind, id) }

  var distinct = Set<Id>()
  for at, field in @fields {
    invariant every id: Id {
      distinct.has(id)
        == any each in @fields[..at] { each.kind == kind and each.content == :id(id) }
    }

    if field.kind == kind and field.content is :id(id) { distinct.add(id) }
  }

  distinct.keys()
}

pub fn Batch.garbled_count(self) -> Size {
  claim result == @fields.count(
    field => not expected.names_nobody(field.value) and ids.number_in(field.value) is none
  )

  @fields.count(field => field.content is :garbled)
}

pub fn Batch.rewrite(self, views: Views) -> List<u8> {
  proved require every id: Id {
    if @mentions(:user, id) { views.users.has(id) }
  }

  proved require every id: Id {
    if @mentions(:group, id) and views.groups is some(groups) { groups.has(id) }
  }

  claim never panics
  claim result == @fields.flat_map(field => field.before + shown_field(field, views)) + @rest

  // Given right answers, a batch is rewritten just as the spec asks.
  claim every maps: Maps {
    if @is_answered(maps, views) { result == expected.stream(@text, maps) }
  } by {
    shows_expected(self, maps, views)
  }

  var output = List<u8>()
  for field in @fields {
    output.extend(field.before)
    match change_to(field, views) {
      :leave_alone => output.extend(field.value)
      :show(shown) => output.extend("{shown}")
      :overflow => {
        output.extend(overflow_prefix)
        output.extend(field.name)
        output.push('=')
        output.extend(field.value)
      }
    }
  }

  output.extend(@rest)
  output
}

// Whether `views` has the right answer for each ID in the batch, from the map of that ID's kind.
pub spec fn Batch.is_answered(self, maps: Maps, views: Views) -> Bool {
  @is_answered_by(:user, maps.users, views.users) and match (maps.groups, views.groups) {
    (some(map), some(groups)) => @with_groups and @is_answered_by(:group, map, groups)
    (none, none) => true
    else => false
  }
}

spec fn Batch.is_answered_by(self, kind: IdKind, map: IdMap, views: Map<Id, View>) -> Bool {
  every id: Id {
    if @mentions(kind, id) {
      views.get(id) is some(view) and ids.is_right(map.ranges, id, view)
    }
  }
}

const overflow_prefix = "{ids.overflow_id} orig_"

// What's done to a field's value for one viewer.
type Change = leave_alone | show(Id) | overflow

fn change_to(field: Field, views: Views) -> Change {
  match (field.kind, views.groups) {
    (:user, _) => change_by_map(field.content, views.users)
    (:group, some(groups)) => change_by_map(field.content, groups)
    (:group, none) => :leave_alone
  }
}

fn change_by_map(content: Content, views: Map<Id, View>) -> Change {
  match content {
    :nobody => :leave_alone
    :garbled => :overflow
    :id(id) => match views.get(id) else panic("every ID in the batch was translated") {
      :unset => :leave_alone
      :mapped(shown, _) => :show(shown)
      :overflow => :overflow
    }
  }
}

// What a viewer reads in place of a field's value.
spec fn shown_field(field: Field, views: Views) -> [u8] {
  match field.kind {
    :user => shown_value(field, views.users)
    :group => if views.groups is some(groups) { shown_value(field, groups) } else { field.value }
  }
}

spec fn shown_value(field: Field, views: Map<Id, View>) -> [u8] {
  with_original = "65534 orig_".bytes + field.name + "=".bytes + field.value
  match field.content {
    :nobody => field.value
    :garbled => with_original
    :id(id) => match views.get(id) {
      some(:unset) => field.value
      some(:mapped(shown, _)) => "{shown}".bytes
      some(:overflow) | none => with_original
    }
  }
}

proof fn shows_expected(batch: Batch, maps: Maps, views: Views) {
  require batch.is_answered(maps, views)
  claim batch.fields.flat_map(field => field.before + shown_field(field, views))
    == joined(batch.fields, maps)

  prove every field in batch.fields {
    shown_field(field, views) == expected.field_value(field.kind, field.name, field.value, maps)
  }
}
