// Finds the user and group fields in a Linux audit record, which is a line of NAME=VALUE words.
import ./ids { IdKind }
import ./syntax { IdPlace, Place }

// The name is `name_start..value_start - 1`, and the value is `value_start..end`.
pub data Span { name_start: Size, value_start: Size, end: Size }
  where name_start < value_start <= end

pub spec fn Span.place(self) -> Place {
  Place { name_start: @name_start, value_start: @value_start, end: @end }
}

pub data IdSpan { span: Span, kind: IdKind }

pub spec fn IdSpan.place(self) -> IdPlace { IdPlace { place: @span.place(), kind: @kind } }

// Single quotes and parentheses enclose more fields, as in msg='op=login id=7' and (sauid=81, …).
// auditd puts 0x1d before the names that it has looked up.
const separators = ascii_set(" \t\r\n'(),\u{1d}")
const name_ends = ascii_set_where(c => c == '=' or separators.has(c))

pub fn id_fields(record: [u8], with_groups: Bool) -> List<IdSpan> {
  claim every each in result { each.span.end <= record.size }
  claim every i in 1..result.size { result[i - 1].span.end <= result[i].span.name_start }
  claim result.map(each => each.place()) == syntax.id_fields(record, with_groups)

  var found = List<IdSpan>(), record_type: [u8] = [], at = 0
  while next_field(record, at) is some(span) {
    invariant found.map(each => each.place())
        + syntax.id_fields_from(record, at, record_type, with_groups)
      == syntax.id_fields(record, with_groups)
    invariant every each in found { each.span.end <= at }

    name = record[span.name_start..span.value_start - 1]
    value = record[span.value_start..span.end]
    if record_type.is_empty() and gives_type(name, is_first: at == 0) { record_type = value }
    if is_user_field(name, record_type) {
      found.push(IdSpan { span, kind: :user })
    } else if with_groups and is_group_field(name, record_type) {
      found.push(IdSpan { span, kind: :group })
    }

    at = span.end
  }

  found
}

fn next_field(record: [u8], from: Size) -> Span? {
  require from <= record.size
  claim if result is some(span) { from <= span.name_start and span.end <= record.size }
  claim match result {
    some(span) => syntax.field_from(record, from) == span.place()
    none => syntax.field_from(record, from) is none
  }

  var name_start = from
  loop {
    invariant syntax.field_from(record, name_start) == syntax.field_from(record, from)

    name_end = name_start + try record[name_start..].find_in(name_ends)
    if record[name_end] == '=' {
      value_start = name_end + 1
      return Span { name_start, value_start, end: value_start + value_size(record[value_start..]) }
    }

    name_start = name_end + 1
  }
}

// A quote that's never closed is an ordinary byte, so that it can't hide the fields after it.
fn value_size(rest: [u8]) -> Size {
  claim result == syntax.value_size(rest)

  if rest.starts_with("\"") and rest[1..].find('"') is some(size) {
    opens_another = rest[size] == '='
      and rest.get(size + 2) is some(next)
      and (next == '(' or not separators.has(next))
    if not opens_another { return size + 2 }
  }

  rest.find_in(separators) else rest.size
}

// Something may be joined to the front of a record, such as grep's "audit.log.1:", NULs or a byte
// order mark. But `nametype` is another field.
fn gives_type(name: [u8], is_first: Bool) -> Bool {
  claim result == syntax.gives_type(name, is_first)

  prefix = name.strip_suffix("type") else return false
  last = prefix.last() else return true
  is_first and not (last.is_letter() or last.is_digit() or last == '_')
}

// auditd logs a type's name, or UNKNOWN[1112] if it doesn't know it. The kernel logs the number.
fn type_number(record_type: [u8]) -> u32? {
  claim result == syntax.type_number(record_type)

  ids.parse_number(record_type.strip_prefix("UNKNOWN[")?.strip_suffix("]") else record_type)
}

fn is_user_field(name: [u8], record_type: [u8]) -> Bool {
  claim result == syntax.is_user_field(name, record_type)

  match name {
    "uid" | "auid" | "euid" | "suid" | "fsuid" | "old-auid" | "new-auid" | "sauid" => true
    "ouid" | "oauid" | "iuid" | "inode_uid" | "obj_uid" => true
    "id" => is_about_an_account(record_type)
    else => false
  }
}

// In other records, such as ADD_GROUP, `id` isn't a user's.
fn is_about_an_account(record_type: [u8]) -> Bool {
  if type_number(record_type) is some(number) {
    return number is 1100..=1102 | 1105..=1109 | 1112..=1115 | 1119 | 1122..=1126 | 1135..=1137
      or number is 2300..=2302 | 2305 | 2306 | 2310..=2313
  }

  record_type.starts_with("USER_")
    or record_type is "ADD_USER" | "DEL_USER" | "CHUSER_ID" | "ACCT_LOCK" | "ACCT_UNLOCK"
    or record_type is "CHGRP_ID" | "GRP_AUTH" | "ROLE_ASSIGN" | "ROLE_REMOVE" | "ROLE_MODIFY"
}

fn is_group_field(name: [u8], record_type: [u8]) -> Bool {
  claim result == syntax.is_group_field(name, record_type)

  match name {
    "gid" | "egid" | "sgid" | "fsgid" | "new_gid" | "new-gid" => true
    "ogid" | "igid" | "inode_gid" | "obj_gid" => true
    "id" => is_about_a_group(record_type)
    else => false
  }
}

fn is_about_a_group(record_type: [u8]) -> Bool {
  if type_number(record_type) is some(number) { return number is 1116 | 1117 | 1132 }
  record_type is "ADD_GROUP" | "DEL_GROUP" | "GRP_MGMT"
}
