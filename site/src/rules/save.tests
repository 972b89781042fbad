import json { Sample }
import ./cut { Cut }
import ./levels { levels }
import ./progress { Attempt, Number }

// An attempt with a score comes on each side of one with none, and the numbers aren't in order.
fn sample() -> Progress {
  var saved = Progress { current: 5 }
  saved.record(2, levels[1].solution, true, false)
  saved.record(1, [Cut { side: :right, position: 300, slant: -20 }], false, false)
  saved.record(5, levels[4].solution, true, false)
  saved.record(12, [], false, false)
  saved.record(3, levels[2].solution, true, false)
  saved
}

fn record_of(saved: Progress, number: Int) -> Text {
  "[{number},{json.encode(saved.attempts[number])}]"
}

fn keeps_the_others(found: Progress, saved: Progress, damaged: Int) -> Bool {
  found.current == saved.current
    and saved.attempts.all(
      (number, attempt) => number == damaged or found.attempts.get(number) == attempt
    )
}

test "whatever else is wrong with a save, each sound record is read as it was written" (
  current: Number,
  records: List<(Number, Attempt)>,
  is_indented: Bool,
) {
  saved = Progress { current, attempts: Map.of(records, it => (Int(it.0), it.1)) }
  text = if is_indented { json.pretty(json.encode(saved)) } else { json.encode(saved) }
  expect read_whole(text) == saved and salvage(text) == saved
  expect read_whole(text + "?") is none and salvage(text + "?") == saved
}

type Part = current | record | cuts | best

test "any value in place of one part of a save costs just that part" (
  part: Part,
  junk: Sample,
  is_json: Bool,
) {
  saved = sample()
  attempt = saved.attempts[5]
  (cuts, best) = (json.encode(attempt.cuts), json.encode(attempt.best))
  bad = if is_json { junk.tree().json() } else { "glacier" }
  var expected = copy saved
  (old_text, new_text) = match part {
    :current => {
      expected.current = json.try_decode<Number>(bad) else 1
      (`"current":5`, `"current":` + bad)
    }
    :record => {
      _ = expected.attempts.swap_remove(5)
      (record_of(saved, 5), bad)
    }
    :cuts => {
      expected.attempts[5].cuts = json.try_decode<List<Cut>>(bad) else []
      (cuts, bad)
    }
    :best => {
      expected.attempts[5].best = json.try_decode<Size>(bad)
      (cuts + `,"best":` + best, cuts + `,"best":` + bad)
    }
  }

  found = salvage(json.encode(saved).replace(old_text, new_text))
  expect found.current == expected.current
  expect saved.attempts.all(
    (number, _) => found.attempts.get(number) == expected.attempts.get(number)
  )
}

// The digits are left out here, since a record with another valley's number has its own test.
test "no slip of one character in a record costs another valley anything" {
  saved = sample()
  number = each(2, 1, 5, 12, 3)
  (text, record) = (json.encode(saved), record_of(saved, number))
  for at in 0..record.size {
    for slip in ["", "[", "]", "\{", "}", `"`, ",", ":", `\`, "x", " "] {
      for resumes in [at, at + 1] {
        damaged = text.replace(record, record[..at] + slip + record[resumes..])
        expect keeps_the_others(salvage(damaged), saved, number)
      }
    }
  }
}

test "a record with the wrong number doesn't oust one that solves that valley" {
  saved = sample()
  (number, wrong) = (each(2, 1, 5, 12, 3), each(2, 5, 3))
  damaged = json.encode(saved).replace("[{number},", "[{wrong},")
  expect keeps_the_others(salvage(damaged), saved, number)
}

test "a save that's cut short keeps each record that's whole" {
  saved = sample()
  text = json.encode(saved)
  for size in 0..text.size {
    found = salvage(text[..size])
    for number, attempt in saved.attempts {
      if text[..size].contains(record_of(saved, number)) {
        expect found.attempts.get(number) == attempt
      }
    }
  }
}
