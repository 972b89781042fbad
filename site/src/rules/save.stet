// What a saved text comes to, by README.md's rules for a damaged save. A sound one is like this:
//
//     {"current":2,"attempts":[[1,{"cuts":[…],"best":1}],[2,{"cuts":[…]}]]}
//
// A record may begin with "mark":"guided" and "solved":"with_guide", and may end with
// "remembered":{"is_marked":false,"solution":[…]}.
import json
import ./cut { Cut }
import ./fields { Fields, open_object }
import ./glacier { Glacier }
import ./level { Level }
import ./levels { level_at }
import ./progress { Attempt, Number, Progress, Remembered }
import ./record { Record, find_record, mark_words, remembered_words, solved_with_guide_words }

// Returns none if anything is damaged. Both fields have defaults, but an object with neither of
// them is no save.
pub fn read_whole(text: Str) -> Progress? {
  if not text.contains(`"current"`) and not text.contains(`"attempts"`) { return none }
  saved = try json.try_decode<Progress>(text)

  // The decoder would take a null or a misspelt name for no mark, or no solution.
  marked = saved.attempts.count((_, it) => it.mark is not none)
  solved_with_guide = saved.attempts.count((_, it) => it.solved_with_guide is not none)
  remembered = saved.attempts.count((_, it) => it.remembered is not none)
  is_whole = has_each(text, mark_words, marked)
    and has_each(text, solved_with_guide_words, solved_with_guide)
    and has_each(text, remembered_words, remembered)
  if is_whole { saved } else { none }
}

fn has_each(text: Str, words: [Str], times: Size) -> Bool {
  words.all(word => text.split_text(word).size - 1 == times)
}

// What can be read of a damaged text.
pub fn salvage(text: Str) -> Progress {
  outermost = Fields(open_object(text) else "")
  var found = Progress { current: outermost.value<Number>("current") else 1 }

  // What stands in the place of the open valley's number is no record. This counts from the save's
  // brace, so any spaces before that make it start a little early.
  var from = outermost.named("attempts")?.start else 0
  while find_record(text, from) is some(record) {
    attempt = read_attempt(record) else {
      from = record.start
      continue
    }

    from = record.next_may_start()
    number = record.number
    if found.attempts.get(number) is some(earlier) and not ousts(attempt, earlier, number) {
      continue
    }

    found.attempts[number] = attempt
  }

  found
}

// A part that can't be read is lost alone, except that a mark then counts as set. Returns none for
// junk that only has a record's shape.
fn read_attempt(record: Record) -> Attempt? {
  attempt = Attempt {
    mark: if record.mentions(mark_words) { :guided } else { none },
    solved_with_guide: if record.mentions(solved_with_guide_words) { :with_guide } else { none },
    cuts: record.fields.value<List<Cut>>("cuts") else [],
    best: record.value_even_if_hidden<Int>("best"),
    remembered: record.value_even_if_hidden<Remembered>("remembered"),
  }

  if attempt == Attempt {} and record.fields.named("cuts") is none { none } else { attempt }
}

// If two records have one number, the valley's own is likelier to solve it, or else to have cuts
// that it allows. If that doesn't tell them apart, the earlier is kept.
fn ousts(later: Attempt, earlier: Attempt, number: Number) -> Bool {
  level = level_at(number)
  later_solves = later.remembered_ice(level) is not none
  earlier_solves = earlier.remembered_ice(level) is not none
  if later_solves != earlier_solves { return later_solves }
  has_allowed_cuts(later, level) and not has_allowed_cuts(earlier, level)
}

fn has_allowed_cuts(attempt: Attempt, level: Level) -> Bool {
  _ = Glacier(level.slab, attempt.cuts) catch _ { return false }
  not attempt.cuts.is_empty()
}
