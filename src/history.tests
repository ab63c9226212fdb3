import random
import ./cases
import ./moments
import ./screening { good_file }

// Returns each account with the lines that it keeps. The first row is line 2.
fn kept_lines(rows: [Str], end: Str = "2030-01-01") -> Text {
  histories(rows, end).map(each => "{each.account}{each.events.map(event => event.line)}").join(" ")
}

fn histories(rows: [Str], end: Str = "2030-01-01") -> List<History> {
  file = good_file("time,account,kind,id,source,note\n" + rows.join("\n"))
  by_account(file.events, moments.parse(end) else panic("that's a date"))
}

// Returns what to put after each date of a file, for a test that holds in both of its forms.
fn either_form() -> Str { each("", "T00:00:00Z") }

test "each account's events are in order of time, and ties keep the file's order" {
  expect kept_lines([
    "2027-01-03,a,report,,x,",
    "2027-01-01,b,report,,x,",
    "2027-01-02,a,warning,,x,",
    "2027-01-02,a,report,,x,",
  ]) == "a[4, 5, 2] b[3]"
}

test "an event at the end of the replay is kept, and a later one isn't" {
  rows = ["2027-01-02T00:00:00Z,a,report,,x,", "2027-01-02T00:00:01Z,a,report,,x,"]
  expect kept_lines(rows, end: "2027-01-02") == "a[2]"
}

test "the earliest event with an id is kept, whoever forwards it later" {
  hour = either_form()
  expect kept_lines(["2027-01-05{hour},a,report,r1,y,", "2027-01-01{hour},a,report,r1,x,"])
    == "a[3]"
}

test "the same complaint under a new id is a duplicate, and so is a copy of that" {
  [only] = histories([
    "2027-01-01T00:00:00Z,a,report,r1,SpamCop,n",
    "2027-01-01T02:00:00+02:00,a,report,r2,spamcop,n",
    "2027-01-09T00:00:00Z,a,report,r2,spamcop,n",
  ]) else panic("there's one account")
  expect only.events.size == 1
  expect only.duplicates
    == [Duplicate { line: 3, kept_line: 2 }, Duplicate { line: 4, kept_line: 2 }]
}

test "events that differ aren't duplicates" {
  hour = either_form()
  other = each(
    "2027-01-02{hour},a,report,,x,n",
    "2027-01-01{hour},a,warning,,x,n",
    "2027-01-01{hour},a,report,,y,n",
    "2027-01-01{hour},a,report,,x,m",
  )
  expect kept_lines(["2027-01-01{hour},a,report,,x,n", other]) == "a[2, 3]"
}

test "an id may be used again by another account or another kind of event" {
  hour = either_form()
  expect kept_lines([
    "2027-01-01{hour},a,report,r1,x,",
    "2027-01-01{hour},b,report,r1,x,",
    "2027-01-02{hour},a,warning,r1,x,",
  ]) == "a[2, 4] b[3]"
}

test "of two copies with the same time, the first in the file is kept" {
  hour = either_form()
  row = each("2027-01-01{hour},a,report,,x,n", "2027-01-01{hour},a,report,r1,x,n")
  expect kept_lines([row, row]) == "a[2]"
}

test "with bare dates, a row with no id copies what's kept for the first like it that has one" {
  [only] = histories([
    "2027-01-01,a,report,r1,x,",
    "2027-01-02,a,report,,y,",
    "2027-01-02,a,report,r1,y,",
    "2027-01-02,a,report,r2,y,",
    "2027-01-02,a,report,,y,",
  ]) else panic("there's one account")
  expect only.events.map(event => event.line) == [2, 5]
  expect only.duplicates.map(each => (each.line, each.kept_line)) == [(3, 2), (4, 2), (6, 2)]
}

test "each duplicate is listed once, with an event that it repeats" (seed: u64) {
  var rng = random.new(seed), total = 0
  for _ in 0..30 {
    case = cases.random_case(edit rng)
    listed = by_account(good_file(cases.events_file(case)).events, cases.moment_of(case.until))
      .flat_map(each => each.duplicates)
    expected = case.duplicates()
    expect listed.map(each => Int(each.line)).sorted() == expected.keys().sorted()
    expect listed.all(each => expected[each.line].has(each.kept_line))
    total += listed.size
  }

  expect total > 0
}

// Returns what each replayed event says, which is all that a rule can see of it.
fn replayed(rows: [Text]) -> List<Text> {
  [only] = histories(rows.map(row => row[..])) else panic("there's one account")
  only.events.map(event => "{event.time} {event.reporter}").sorted()
}

test "the order of the rows doesn't decide which complaints are replayed" (seed: u64) {
  var rng = random.new(seed)
  hour = either_form()
  for _ in 0..30 {
    // An id has one source on each day. If it had two, the file's order would choose between them.
    var rows = List<Text>(), source_by_id = Map<(Int, Int), Int>()
    for _ in 0..1 + rng.below(10) {
      (day, number, source) = (1 + rng.below(3), rng.below(4), rng.below(2))
      rows.push(
        if number == 0 {
          "2027-01-0{day}{hour},a,report,,s{source},"
        } else {
          "2027-01-0{day}{hour},a,report,r{number},s{source_by_id.get_or_insert((day, number), source)},"
        }
      )
    }

    expected = replayed(rows)
    rng.shuffle(edit rows)
    expect replayed(rows) == expected
  }
}
