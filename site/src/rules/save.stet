// Reading the saved text, which may have been damaged. A sound one looks like this:
//
//     {"current":2,"attempts":[[1,{"cuts":[…],"best":1}],[2,{"cuts":[…]}]]}
//
// A record may begin with "mark":"guided" and "solved":"with_guide", and may end with
// "remembered":{"is_marked":false,"solution":[…]}.
import json { Json }
import ./cut { Cut }
import ./glacier { Glacier }
import ./levels { level_at }
import ./progress { Attempt, Number, Progress, Remembered }

// These three fields are only written when they're set, so either half of one is enough to go by.
const mark_words = [`"mark"`, `"guided"`]
const solved_words = [`"solved"`, `"with_guide"`]
const remembered_words = [`"remembered"`, `"is_marked"`]

// Returns none if anything is damaged. Both fields have defaults, but an object with neither of
// them is no save.
pub fn read_whole(text: Str) -> Progress? {
  if not text.contains(`"current"`) and not text.contains(`"attempts"`) { return none }
  saved = try json.try_decode<Progress>(text)

  // The decoder would take a null or a misspelt name for no mark, or no solution.
  is_whole = has_each(text, mark_words, saved.attempts.count((_, it) => it.mark is not none))
    and has_each(text, solved_words, saved.attempts.count((_, it) => it.solved is not none))
    and has_each(text, remembered_words, saved.attempts.count((_, it) => it.remembered is not none))
  if is_whole { saved } else { none }
}

fn has_each(text: Str, words: [Str], times: Size) -> Bool {
  words.all(word => text.split_text(word).size - 1 == times)
}

fn has_any(text: Str, words: [Str]) -> Bool { words.any(word => text.contains(word)) }

// What can be read of the text. One stray character would stop a JSON parser from reading any of
// it, so this looks for each record by how it begins, and decodes each field by itself.
pub fn salvage(text: Str) -> Progress {
  outermost = members(open_object(text) else "")
  var found = Progress { current: field<Number>(outermost, "current") else 1 }

  // Whatever stands in the place of the open valley's number, or of a mark, it's no record. Nor is
  // anything inside a record that ends as it should.
  var passed = size_before(outermost, "attempts")
  for at, byte in text.bytes {
    if byte != '[' or at < passed { continue }
    (number, inside) = open_record(text[at + 1..]) else continue
    fields = record_fields(inside)
    attempt = read_attempt(inside, fields)
    if attempt == Attempt {} and not fields.any(it => is_named(it, "cuts")) { continue }
    passed =
      text.size - inside.size + (closed_size(inside, fields) else size_before(fields, "cuts"))
    if found.attempts.get(number) is some(rival) and fit(number, rival) >= fit(number, attempt) {
      continue
    }

    found.attempts[number] = attempt
  }

  found
}

fn read_attempt(inside: Str, fields: [Str]) -> Attempt {
  // A field that's left open runs on into the next records, whose marks are their own.
  others = fields.filter(
    it => not ["cuts", "best", "remembered"].any(name => is_named(it, name))
      and not starts_record(it)
  )
  searched = if is_well_formed(inside, fields) { "" } else { inside }
  Attempt {
    mark: if others.any(it => has_any(it, mark_words)) { :guided } else { none },
    solved: if others.any(it => has_any(it, solved_words)) { :with_guide } else { none },
    cuts: field<List<Cut>>(fields, "cuts") else [],
    best: field<Int>(fields, "best") else hidden_field<Int>(searched, "best"),
    remembered: field<Remembered>(fields, "remembered")
      else hidden_field<Remembered>(searched, "remembered"),
  }
}

// A stray quote or bracket would hide the fields after it. So this looks for a field's name, as far
// as the next record, or that record's cuts if its start is damaged too.
fn hidden_field<T: Json + Owned>(inside: Str, name: Str) -> T? {
  quoted = "\"{name}\""
  var cuts_seen = 0
  for at, byte in inside.bytes {
    if byte is not '[' | '"' { continue }
    rest = inside[at..]
    if rest.starts_with(`"cuts"`) { cuts_seen += 1 }
    if starts_record(rest) or cuts_seen > 1 { break }
    if rest.starts_with(quoted) { return field<T>(members(rest), name) }
  }

  none
}

// Any JSON object can be read as this.
data Object {}
Object is Json

// Nothing is hidden in a record that's sound JSON, and that ends where another begins or the save
// ends.
fn is_well_formed(inside: Str, fields: [Str]) -> Bool {
  size = closed_size(inside, fields) else return false
  after = (inside[size..].cut(']').1 else "").trim()
  (after.starts_with(",[") or after == "]}")
    and json.try_decode<Object>("\{" + inside[..=size]) is not none
}

// How much text the fields take, if the record's own brace and bracket come straight after them.
fn closed_size(inside: Str, fields: [Str]) -> Int? {
  size = fields.join(",").size
  after = try inside[size..].strip_prefix("}")
  if after.trim_start().starts_with("]") { size } else { none }
}

fn starts_record(text: Str) -> Bool {
  text.trim_start().strip_prefix("[") is some(rest) and open_record(rest) is not none
}

// Starts just after a record's opening bracket, and returns its number and the text after its
// brace.
fn open_record(text: Str) -> (Number, Str)? {
  (first, rest) = text.cut(',')
  (try json.try_decode<Number>(first), try open_object(try rest))
}

fn open_object(text: Str) -> Str? { text.trim_start().strip_prefix("\{") }

// A stray quote or bracket in a mark would hide the fields after it. So then this starts afresh at
// the cuts, unless those are the next record's.
fn record_fields(inside: Str) -> List<Str> {
  fields = members(inside)
  if fields.any(it => is_named(it, "cuts")) { return fields }
  before = inside.cut_text(`"cuts"`).0
  if not has_any(before, mark_words[..] + solved_words) or has_record(before) { return fields }
  [before] + members(inside[before.size..])
}

fn has_record(text: Str) -> Bool {
  for at, byte in text.bytes {
    if byte == '[' and open_record(text[at + 1..]) is not none { return true }
  }

  false
}

// If two records have one number, the valley's own is likelier to solve it, or else to have cuts
// that it allows.
fn fit(number: Number, attempt: Attempt) -> (Bool, Bool) {
  level = level_at(number)
  glacier = Glacier(level.slab, attempt.cuts) catch _ { Glacier.uncut(level.slab) }
  (attempt.solution(level) is not none, not glacier.cuts.is_empty())
}

fn field<T: Json>(fields: [Str], name: Str) -> T? {
  member = try fields.first_where(it => is_named(it, name))
  json.try_decode<T>(try member.cut(':').1)
}

// How much text comes before the field that has this name, or 0 if there's none.
fn size_before(fields: [Str], name: Str) -> Int {
  fields[..fields.find_where(it => is_named(it, name)) else 0].sum(it => it.size + 1)
}

fn is_named(member: Str, name: Str) -> Bool { member.cut(':').0.trim() == "\"{name}\"" }

// The text of each `"name":value` from here to the end of the object, as far as they go.
fn members(inside: Str) -> List<Str> {
  var found = List<Str>(), start = 0, depth = 0, is_quoted = false, is_escaped = false
  for at, byte in inside.bytes {
    match byte {
      _ if is_escaped => is_escaped = false
      '"' => is_quoted = not is_quoted
      _ if is_quoted => is_escaped = byte == '\\'
      '[' | '{' => depth += 1
      ']' | '}' if depth > 0 => depth -= 1
      ']' | '}' | ',' if depth == 0 => {
        found.push(inside[start..at])
        if byte != ',' { break }
        start = at + 1
      }
      else => {}
    }
  }

  found
}
