import json { Sample }
import random
import ./cut { Cut }
import ./levels { level_at, levels }
import ./progress { Attempt, Number, Remembered }

// An attempt with a score comes on each side of one with none, and the numbers aren't in order.
fn sample() -> Progress {
  var saved = Progress { current: 5 }
  saved.record(2, level_at(2), levels[1].hinted_cuts, false)
  saved.record(1, level_at(1), [Cut { side: :right, position: 300, slant: -20 }], false)
  saved.record(5, level_at(5), levels[4].hinted_cuts, false)
  saved.record(12, level_at(12), [], false)
  saved.record(3, level_at(3), levels[2].hinted_cuts, false)
  saved
}

// Valley 1 is marked, 12 was solved with the guide, 5 has both and a score, and 2 and 3 neither.
fn guided_sample() -> Progress {
  var saved = sample()
  saved.record(1, level_at(1), saved.attempts[1].cuts, true)
  saved.record(12, level_at(12), level_at(12).hinted_cuts, true)
  saved.record(12, level_at(12), [Cut { side: :left, position: 200 }], false)
  saved.record(5, level_at(5), levels[4].hinted_cuts, true)
  saved
}

fn record_of(saved: Progress, number: Int) -> Text {
  "[{number},{json.encode(saved.attempts[number])}]"
}

// The save's text, with something else in place of one valley's record.
fn with_record(saved: Progress, number: Int, other: Str) -> Text {
  json.encode(saved).replace(record_of(saved, number), other)
}

// Each text that differs from this one by a character that's added, changed or left out, from
// `start` up to `end`. The characters are JSON's punctuation, and a few that it has no such use
// for.
fn slips(text: Str, start: Int, end: Int) -> List<Text> {
  var found = List<Text>()
  for at in start..end {
    for slip in ["", "[", "]", "\{", "}", `"`, ",", ":", `\`, "x", " ", "7", "-", "é"] {
      for resumes in [at, at + 1] { found.push(text[..at] + slip + text[resumes..]) }
    }
  }

  found
}

// What a damaged text comes to on the page.
fn read(text: Str) -> Progress { read_whole(text) else salvage(text) }

fn keeps_the_others(found: Progress, saved: Progress, damaged: Int) -> Bool {
  found.current == saved.current
    and saved.attempts.all(
      (number, attempt) => number == damaged or found.attempts.get(number) == attempt
    )
}

test "whatever else is wrong with a save, each sound record is read as it was written" (
  current: Number,
  records: List<(Number, Attempt)>,
  is_indented: Bool,
) {
  saved = Progress { current, attempts: Map.of(records, it => (Int(it.0), it.1)) }
  text = if is_indented { json.pretty(json.encode(saved)) } else { json.encode(saved) }
  expect read_whole(text) == saved and salvage(text) == saved
  expect read_whole(text + "?") is none and salvage(text + "?") == saved
}

type Part = current | record | cuts | best

test "any value in place of one part of a save costs just that part" (
  part: Part,
  junk: Sample,
  is_json: Bool,
) {
  saved = sample()
  attempt = saved.attempts[5]
  (cuts, best) = (json.encode(attempt.cuts), json.encode(attempt.best))
  bad = if is_json { junk.tree().json() } else { "glacier" }
  var expected = copy saved
  (old_text, new_text) = match part {
    :current => {
      expected.current = json.try_decode<Number>(bad) else 1
      (`"current":5`, `"current":` + bad)
    }
    :record => {
      _ = expected.attempts.swap_remove(5)
      (record_of(saved, 5), bad)
    }
    :cuts => {
      expected.attempts[5].cuts = json.try_decode<List<Cut>>(bad) else []
      (`"cuts":` + cuts, `"cuts":` + bad)
    }
    :best => {
      expected.attempts[5].best = json.try_decode<Int>(bad)
      (cuts + `,"best":` + best, cuts + `,"best":` + bad)
    }
  }

  found = salvage(json.encode(saved).replace(old_text, new_text))
  expect found.current == expected.current
  expect saved.attempts.all(
    (number, _) => found.attempts.get(number) == expected.attempts.get(number)
  )
}

test "junk that only has a record's shape isn't one" {
  expect salvage(`{"attempts":[[[5,{}]],[6,{"a":1}],?]}`) == Progress {}
  expect salvage(`{"current":[12,{"best":0}],"attempts":[]}`) == Progress {}
  expect salvage(`{"attempts":[[5,{"cuts":[12,{"best":0}]}]]}`).attempts.keys() == [5]
  expect salvage(`{"attempts":[[5,{"mark":{"cuts":[12,{"best":0}]}}]]}`).attempts.keys() == [5]
}

test "no slip of one character in a record costs another valley anything" {
  (saved, number) = (each(sample(), guided_sample()), each(2, 1, 5, 12, 3))
  record = record_of(saved, number)
  for slipped in slips(record, 0, record.size) {
    expect keeps_the_others(salvage(with_record(saved, number, slipped)), saved, number)
  }
}

test "a record with the wrong number doesn't oust one that solves that valley" {
  saved = sample()
  (number, wrong) = (each(2, 1, 5, 12, 3), each(2, 5, 3))
  damaged = json.encode(saved).replace("[{number},", "[{wrong},")
  expect keeps_the_others(salvage(damaged), saved, number)
}

test "a save that's cut short keeps each record that's whole" {
  saved = sample()
  text = json.encode(saved)
  for size in 0..text.size {
    found = salvage(text[..size])
    for number, attempt in saved.attempts {
      if text[..size].contains(record_of(saved, number)) {
        expect found.attempts.get(number) == attempt
      }
    }
  }
}

test "no slip of one character in a mark, or in a guided solution, costs anything" {
  (saved, number) = (guided_sample(), each(1, 12, 5))
  (text, record) = (json.encode(saved), record_of(saved, number))
  (start, end) = (record.cut('{').0.size + 1, record.cut_text(`"cuts"`).0.size)
  expect end - start >= 16
  for slipped in slips(record, start, end) {
    damaged = with_record(saved, number, slipped)
    expect read(damaged) == saved
    expect read_whole(damaged) is none or damaged.replace(" ", "") == text
  }
}

test "any other value in place of a mark, or of a guided solution, is damage that costs nothing" (
  junk: Sample,
  is_mark: Bool,
) {
  saved = guided_sample()
  record = record_of(saved, 5)
  word = if is_mark { `"guided"` } else { `"with_guide"` }
  others = ["null", "false", "", "glacier", "}]\{[", `{"cuts":[],"best":0}`, `[12,{}]`]
  for bad in [junk.tree().json()] + others.map(it => Text(it)) {
    damaged = with_record(saved, 5, record.replace(word, bad))
    expect (read_whole(damaged) is none) == (bad != word)
    found = read(damaged)
    expect saved.attempts.all((number, attempt) => found.attempts.get(number) == attempt)
  }
}

test "a save that's cut short never has a valley's cuts without their mark, or a mark too many" {
  saved = guided_sample()
  text = json.encode(saved)
  for size in 0..text.size {
    for number, attempt in read(text[..size]).attempts {
      expect attempt.cuts.is_empty() or attempt.mark == saved.attempts[number].mark
    }
  }
}

test "a save that's cut short in the middle of a mark still has that mark" {
  expect salvage(`{"attempts":[[1,{"mark":"gui`).attempts.get(1) == Attempt { mark: :guided }
}

test "damage to a save that has no marks makes none" {
  text = json.encode(sample())
  slip = each("", "]", "\{", `"`, ",")
  for at in 0..text.size {
    found = read(text[..at] + slip + text[at + 1..])
    expect found.attempts.all((_, it) => it.mark is none and it.solved_with_guide is none)
  }
}

// The text of valley `number`'s remembered solution is changed, and nothing else.
fn with_remembered(saved: Progress, number: Int, bad: Str) -> Text {
  (record, name) = (record_of(saved, number), `"remembered":`)
  with_record(saved, number, "{record.cut_text(name).0}{name}{bad}}]")
}

fn without_remembered(take saved: Progress, number: Int) -> Progress {
  saved.attempts[number].remembered = none
  saved
}

test "any other value in place of a remembered solution is damage that costs just that" (
  junk: Sample,
) {
  saved = guided_sample()
  others = [
    "null",
    "",
    "oops",
    `"oops"`,
    `"guided"`,
    `{"solution":[]}`,
    `[1,{"cuts":[]}]`,
    `[7,{"best":0}]`,
  ]
  for bad in [junk.tree().json()] + others.map(it => Text(it)) {
    if json.try_decode<Remembered>(bad) is not none { continue }
    damaged = with_remembered(saved, 2, bad)
    expect read_whole(damaged) is none and salvage(damaged) == without_remembered(saved, 2)
  }
}

// Valley 2 has no mark, and comes before one that has.
test "a remembered solution that's cut short, or has a slip in it, costs nothing else" {
  (saved, number) = (guided_sample(), each(2, 5, 12, 3))
  sound = json.encode(saved.attempts[number].remembered)
  for at in 0..sound.size {
    // The record's own brace does for the last one.
    expected = if at == sound.size - 1 { saved } else { without_remembered(saved, number) }
    expect read(with_remembered(saved, number, sound[..at])) == expected
  }

  for slipped in slips(sound, 0, sound.size) {
    found = read(with_remembered(saved, number, slipped))
    expect without_remembered(found, number) == without_remembered(saved, number)
    expect found.attempts[number].remembered is not some(it) or it.is_marked == (number is 5 | 12)
  }
}

test "no slip of one character in a valley's cuts or score costs its remembered solution" {
  (saved, number) = (guided_sample(), each(2, 5, 12, 3))
  record = record_of(saved, number)
  (start, end) = (record.cut('{').0.size + 1, record.cut_text(`"remembered"`).0.size)
  for slipped in slips(record, start, end) {
    found = read(with_record(saved, number, slipped))
    expect found.attempts.get(number)?.remembered == saved.attempts[number].remembered
  }
}

test "a record with the wrong number doesn't oust one that remembers a solution" {
  var saved = sample()
  saved.record(5, level_at(5), [], false)
  damaged = json.encode(saved).replace("[1,", "[5,") + "?"
  expect keeps_the_others(salvage(damaged), saved, 1)
}

test "of two records that both solve their valley, one with cuts is kept, or else the first" {
  var saved = sample()
  solved = record_of(saved, 2)
  saved.record(2, level_at(2), [], false)
  started_over = record_of(saved, 2)
  (first, second, kept) = each(
    (started_over, solved, solved),
    (solved, started_over, solved),
    (solved, solved.replace(`"best":2`, `"best":1`), solved),
  )

  expect record_of(salvage(`{"attempts":[` + "{first},{second}]}"), 2) == kept
}

test "a remembered solution whose name is misspelt is damage too" {
  saved = guided_sample()
  damaged = with_record(saved, 5, record_of(saved, 5).replace("remembered", "remembred"))
  expect read_whole(damaged) is none and salvage(damaged) == without_remembered(saved, 5)
}

// Where a record's cuts begin and end, with their name and the comma or brace after them.
fn span_of_cuts(saved: Progress, number: Int) -> (Int, Int) {
  cuts = `"cuts":` + json.encode(saved.attempts[number].cuts)
  start = record_of(saved, number).cut_text(cuts).0.size
  (start, start + cuts.size + 1)
}

fn has_same_scores(found: Progress, saved: Progress) -> Bool {
  saved.attempts.all((number, it) => found.attempts.get(number)?.best == it.best)
    and found.attempts.all((number, it) => saved.attempts.get(number)?.best == it.best)
}

// Older saves remember no solutions.
fn older_sample() -> Progress {
  var saved = sample()
  for number in saved.attempts.keys() { saved = without_remembered(saved, number) }
  saved
}

test "no slip of one character in a valley's cuts changes any valley's score" {
  set_time_limit(120s)
  (saved, number) = (each(sample(), guided_sample(), older_sample()), each(2, 1, 5, 12, 3))
  (start, end) = span_of_cuts(saved, number)
  for slipped in slips(record_of(saved, number), start, end) {
    expect has_same_scores(read(with_record(saved, number, slipped)), saved)
  }
}

// This junk can't spell the start of a record, which no reader could tell from a real one.
test "no loss of a run of a valley's cuts changes any score, even with junk in its place" (
  seed: u32,
) {
  strays: List<Text> = ["[", "]", "\{", "}", `"`, ",", ":", `\`, "x"]
  var dice = random.new(seed)
  saved = [sample(), guided_sample(), older_sample()][dice.below(3)]
  number = saved.attempts.keys()[dice.below(5)]
  record = record_of(saved, number)
  (start, end) = span_of_cuts(saved, number)
  for _ in 0..20 {
    (one, other) = (start + dice.below(end - start), start + dice.below(end - start))
    junk = List.filled_by(dice.below(4), _ => strays[dice.below(strays.size)])
    damaged = record[..min(one, other)] + junk.join("") + record[max(one, other)..]
    expect has_same_scores(read(with_record(saved, number, damaged)), saved)
  }
}

test "a valley with no score doesn't find one in junk, or in a damaged record after it" {
  records = each(
    `[1,{"cuts":[]}],[0,{"best":1}]`,
    `[1,{"cuts":[]}],2,{"cuts":[],"best":1}]`,
    `[1,{"cuts":[}],[x,{"cuts":[],"best":1}]`,
    `[1,{"cuts":[{"best":1}]}]`,
    `[1,{"cuts":[],"remembered":{"best":1}}],[2,{"cuts":[]}]`,
  )

  expect salvage(`{"attempts":[` + records + "]}").attempts[1].best is none
}
