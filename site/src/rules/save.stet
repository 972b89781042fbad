// Reading the saved text, which may have been damaged. A sound one looks like this:
//
//     {"current":2,"attempts":[[1,{"cuts":[…],"best":1}],[2,{"cuts":[…]}]]}
import json { Json }
import ./cut { Cut }
import ./glacier { Glacier }
import ./level { judge }
import ./levels { level_at }
import ./progress { Aid, Attempt, Mark, Number, Progress }

// Returns none if anything is damaged. Both fields have defaults, but an object with neither of
// them is no save.
pub fn read_whole(text: Str) -> Progress? {
  if not text.contains(`"current"`) and not text.contains(`"attempts"`) { return none }
  json.try_decode<Progress>(text)
}

// What can be read of the text. One stray character would stop a JSON parser from reading any of
// it, so this looks for each record by how it begins, and decodes each field by itself.
pub fn salvage(text: Str) -> Progress {
  var found = Progress { current: field<Number>(members(text), "current") else 1 }
  for at, byte in text.bytes {
    if byte != '[' { continue }
    (number, attempt) = read_record(text[at + 1..]) else continue
    if found.attempts.get(number) is some(rival) and fit(number, rival) >= fit(number, attempt) {
      continue
    }

    found.attempts[number] = attempt
  }

  found
}

// Reads a record from just after its opening bracket.
fn read_record(text: Str) -> (Number, Attempt)? {
  (first, rest) = text.cut(',')
  number = try json.try_decode<Number>(first)
  fields = members(try rest)
  if fields.is_empty() { return none }
  attempt = Attempt {
    mark: field<Mark>(fields, "mark"),
    solved: field<Aid>(fields, "solved"),
    cuts: field<List<Cut>>(fields, "cuts") else [],
    best: field<Size>(fields, "best"),
  }

  (number, attempt)
}

// If two records have one number, the valley's own is likelier to solve it, or else to have cuts
// that it allows.
fn fit(number: Number, attempt: Attempt) -> (Bool, Bool) {
  level = level_at(number)
  glacier = Glacier(level.slab, attempt.cuts) catch _ { return (false, false) }
  (judge(glacier, level.valley(), level.pools).is_solved(), not attempt.cuts.is_empty())
}

fn field<T: Json>(fields: [Str], name: Str) -> T? {
  member = try fields.first_where(it => it.cut(':').0.trim() == "\"{name}\"")
  json.try_decode<T>(try member.cut(':').1)
}

// The text of each `"name":value` in the object that this begins with, as far as they go.
fn members(text: Str) -> List<Str> {
  inside = text.trim_start().strip_prefix("\{") else return []
  var found = List<Str>(), start = 0, depth = 0, is_quoted = false, is_escaped = false
  for at, byte in inside.bytes {
    match byte {
      _ if is_escaped => is_escaped = false
      '"' => is_quoted = not is_quoted
      _ if is_quoted => is_escaped = byte == '\\'
      '[' | '{' => depth += 1
      ']' | '}' if depth > 0 => depth -= 1
      ']' | '}' | ',' if depth == 0 => {
        found.push(inside[start..at])
        if byte != ',' { break }
        start = at + 1
      }
      else => {}
    }
  }

  found
}
