// Rewrites audit records. They're parsed once, and then written out for each viewer.
import ./fields
import ./ids { Id, View }

// What a user field holds. A garbled value, such as a name, is one that no map could cover.
type Content = id(Id) | nobody | garbled

// A user field. `before` is all of the text since the previous one, up to this one's value.
data Field { before: [u8], name: [u8], value: [u8], content: Content }

// Some whole records, cut up at their user fields.
pub type Batch { pub readonly text: [u8], fields: List<Field>, rest: [u8] }
  // Nothing is lost or moved in cutting them up.
  claim @fields.flat_map(field => field.before + field.value) + @rest == @text
  claim every field in @fields { is_content_of(field.value, field.content) }

// A field's ID is the number that its digits spell.
spec fn is_content_of(value: [u8], content: Content) -> Bool {
  match content {
    :id(id) => ids.number_in(value) == id and not names_nobody(value)
    :nobody => names_nobody(value)
    :garbled => ids.number_in(value) is none and not names_nobody(value)
  }
}

spec fn names_nobody(value: [u8]) -> Bool { value is "-1" | "unset" | "?" | "" }

pub fn Batch.parse(text: [u8]) -> Batch {
  claim result.text == text

  var found = List<Field>(), done: Size = 0, start: Size = 0
  while start < text.size {
    record = text[start..][..text[start..].find_or_end('\n')]
    for span in fields.user_fields(record) {
      value = record[span.value_start..span.end]
      found.push(Field {
        before: text[done..start + span.value_start],
        name: record[span.name_start..span.value_start - 1],
        value,
        content: content_of(value),
      })

      done = start + span.end
    }

    start += record.size + 1
  }

  Batch { text, fields: found, rest: text[done..] }
}

fn content_of(value: [u8]) -> Content {
  claim is_content_of(value, result)

  // Some programs log the unset ID as -1 or "unset", and an unknown user as ? or nothing.
  if value is "-1" | "unset" | "?" | "" { return :nobody }
  :id(ids.parse_number(value) else return :garbled)
}

pub spec fn Batch.mentions(self, id: Id) -> Bool {
  any field in @fields { field.content == :id(id) }
}

// Lists each ID once.
pub fn Batch.user_ids(self) -> List<Id> {
  claim every id: Id { result.has(id) == @mentions(id) }

  var distinct = Set<Id>()
  for at, field in @fields {
    invariant every id: Id {
      distinct.has(id) == any each in @fields[..at] { each.content == :id(id) }
    }

    if field.content is :id(id) { distinct.add(id) }
  }

  distinct.keys()
}

pub fn Batch.garbled_count(self) -> Size {
  claim result
    == @fields.count(field => not names_nobody(field.value) and ids.number_in(field.value) is none)

  @fields.count(field => field.content is :garbled)
}

pub fn Batch.rewrite(self, views: Map<Id, View>) -> List<u8> {
  proved require every id: Id {
    if @mentions(id) { views.has(id) }
  }

  claim never panics
  claim result == @fields.flat_map(field => field.before + shown_value(field, views)) + @rest

  var output = List<u8>()
  for field in @fields {
    output.extend(field.before)
    match view_of(field.content, views) {
      :unset => output.extend(field.value)
      :mapped(shown, _) => output.extend("{shown}")
      :overflow => {
        output.extend(overflow_prefix)
        output.extend(field.name)
        output.push('=')
        output.extend(field.value)
      }
    }
  }

  output.extend(@rest)
  output
}

const overflow_prefix = "{ids.overflow_id} orig_"

fn view_of(content: Content, views: Map<Id, View>) -> View {
  match content {
    :id(id) => views.get(id) else panic("every ID in the batch was translated")
    :nobody => :unset
    :garbled => :overflow
  }
}

// What a viewer reads in place of a field's value.
spec fn shown_value(field: Field, views: Map<Id, View>) -> [u8] {
  with_original = "65534 orig_".bytes + field.name + "=".bytes + field.value
  match field.content {
    :nobody => field.value
    :garbled => with_original
    :id(id) => match views.get(id) {
      some(:unset) => field.value
      some(:mapped(shown, _)) => "{shown}".bytes
      some(:overflow) | none => with_original
    }
  }
}
