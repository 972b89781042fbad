// The fields of a JSON object that may be damaged. One stray character would stop a JSON parser
// from reading any of them, so they're split apart here, and each is decoded by itself.
import json { Json }

// `text` should be `"name":value`, but may be anything. `start` is where it lies.
pub data Field { start: Size, text: Str }

// `end` is where the bracket or brace that stopped them lies, or none if the text ran out first.
pub data Fields { all: List<Field>, end: Size? }

// Returns the text after an object's opening brace.
pub fn open_object(text: Str) -> Str? { text.trim_start().strip_prefix("\{") }

// The fields from `first` to the end of the object that they're in. One that never ends is left
// out.
pub fn Fields.new(text: Str, first: Size = 0) -> Fields {
  var all = List<Field>(), start = first, depth = 0, is_quoted = false, is_escaped = false
  for at in first..text.size {
    byte = text[at]
    match byte {
      _ if is_escaped => is_escaped = false
      '"' => is_quoted = not is_quoted
      _ if is_quoted => is_escaped = byte == '\\'
      '[' | '{' => depth += 1
      ']' | '}' if depth > 0 => depth -= 1
      ']' | '}' | ',' if depth == 0 => {
        all.push(Field { start, text: text[start..at] })
        if byte != ',' { return Fields { all, end: at } }
        start = at + 1
      }
      else => {}
    }
  }

  Fields { all, end: none }
}

pub fn Field.is_named(self, name: Str) -> Bool { @text.cut(':').0.trim() == "\"{name}\"" }

pub fn Fields.named(self, name: Str) -> Field? { @all.first_where(it => it.is_named(name)) }

// Returns none if there's no such field, or if its value isn't a T.
pub fn Fields.value<T: Json>(self, name: Str) -> T? {
  field = try @named(name)
  json.try_decode<T>(try field.text.cut(':').1)
}
