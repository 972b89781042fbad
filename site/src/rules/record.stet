// A valley's record, `[number,{fields}]`, in a save that may be damaged. This file says where it
// starts and ends, and which fields are its own. save.stet says what they come to.
import json { Json }
import ./fields { Field, Fields, open_object }
import ./progress { Number }

// These fields are only written when they're set, so either half of one is enough to go by.
pub const mark_words = [`"mark"`, `"guided"`]
pub const solved_with_guide_words = [`"solved"`, `"with_guide"`]
pub const remembered_words = [`"remembered"`, `"is_marked"`]

// `start` is just after its opening brace. Every position counts from the start of the save.
pub type Record {
  save: Str,
  pub readonly number: Number,
  pub readonly start: Size,
  pub readonly fields: Fields,
  end: End,
}

// A record is closed if its own brace and bracket come straight after its fields. It's sound if
// it's also good JSON, and another record or the end of the save comes next.
type End = sound(brace: Size) | closed(brace: Size) | left_open

// Returns the first record that starts at `from` or later.
pub fn find_record(save: Str, from: Size) -> Record? {
  for at in from..save.size {
    if save[at] == '[' and open_record(save[at..]) is some((number, inside)) {
      start = save.size - inside.size
      fields = fields_of(save, start)
      return Record { save, number, start, end: end_of(save, start, fields), fields }
    }
  }

  none
}

// Where to look for the next record. Nothing inside a closed record is another, and nor is what
// stands in the place of a mark, which comes before the cuts.
pub fn Record.next_may_start(self) -> Size {
  match @end {
    :sound(brace) | :closed(brace) => brace
    :left_open => @fields.named("cuts")?.start else @start
  }
}

// A field's value, even if a slip before it has hidden it. A sound record hides nothing.
pub fn Record.value_even_if_hidden<T: Json + Owned>(self, name: Str) -> T? {
  if @fields.value<T>(name) is some(value) { return value }
  if @end is :sound(_) { return none }
  :found(at) = search(@save, @start, name) else return none
  Fields(@save, first: at).value<T>(name)
}

// Whether it has one of these words for a mark. Cuts, a score or a solution that's left open runs
// on into the next records, whose marks are their own. So those fields are passed over, and so is
// any that starts as a record does.
pub fn Record.mentions(self, words: [Str]) -> Bool {
  @fields.all.any(
    field => has_any(field.text, words)
      and not ["cuts", "best", "remembered"].any(name => field.is_named(name))
      and open_record(field.text) is none
  )
}

// If the text starts as a record does, this returns its number and the text after its brace.
fn open_record(text: Str) -> (Number, Str)? {
  (first, rest) = (try text.trim_start().strip_prefix("[")).cut(',')
  (try json.try_decode<Number>(first), try open_object(try rest))
}

// A slip in a mark can hide the cuts. Then all that comes before them is taken as one field, and
// the rest are read afresh from there. A save that's cut short may end before the cuts.
fn fields_of(save: Str, start: Size) -> Fields {
  fields = Fields(save, first: start)
  if fields.named("cuts") is not none { return fields }
  cuts_start = match search(save, start, "cuts") {
    :found(at) => at
    :end_of_save => save.size
    :next_record => return fields
  }

  marks = Field { start, text: save[start..cuts_start] }
  if not has_any(marks.text, mark_words[..] + solved_with_guide_words) { return fields }

  // The slip is taken to have opened a bracket, which has to close before the record's own brace.
  rest = Fields(save, first: cuts_start)
  Fields { all: [marks] + rest.all, end: rest.end.map(it => it + 1) }
}

// Any JSON object can be read as this.
data Object {}
Object is Json

fn end_of(save: Str, start: Size, fields: Fields) -> End {
  brace = fields.end else return :left_open
  after_brace = save[brace..].strip_prefix("}") else return :left_open
  next = after_brace.trim_start().strip_prefix("]") else return :left_open
  is_sound = (next.trim_start().starts_with(",[") or next.trim() == "]}")
    and json.try_decode<Object>(save[start - 1..=brace]) is not none
  if is_sound { :sound(brace) } else { :closed(brace) }
}

type Search = found(Size) | next_record | end_of_save

// Looks for a field's name, whatever quotes and brackets are open. If the next record's start is
// damaged too, that record is known by its cuts, since each has them once.
fn search(save: Str, start: Size, name: Str) -> Search {
  quoted = "\"{name}\""
  var has_passed_cuts = false
  for at in start..save.size {
    if save[at] == '[' and open_record(save[at..]) is not none { return :next_record }
    if save[at] != '"' { continue }
    if save[at..].starts_with(quoted) { return :found(at) }
    if save[at..].starts_with(`"cuts"`) {
      if has_passed_cuts { return :next_record }
      has_passed_cuts = true
    }
  }

  :end_of_save
}

fn has_any(text: Str, words: [Str]) -> Bool { words.any(word => text.contains(word)) }
