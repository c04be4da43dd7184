import ./document { Ticket }

// Messages of every kind, with a `$` in place of each string.
const hellos: List<Text> = [
  `{"type":"editor","token":$}`,
  `{"type":"plugin","name":$,"kinds":[$],"languages":[$],"priority":1,"token":$}`,
]

const from_editors: List<Text> = [
  `{"type":"open","document":$,"language":$,"version":1,"text":$}`,
  `{"type":"change","document":$,"version":2,"start":0,"end":1,"text":$}`,
  `{"type":"close","document":$}`,
  `{"type":"request","id":1,"document":$,"kind":$,"start":0,"end":1,"deadline_ms":5,`
    + `"regions":[{"start":0,"end":1,"language":$}]}`,
]

// Tries each string of a message at each size, and checks it against the limits in README.md.
fn check_sizes<T: Json + Owned>(sample: Str) {
  parts = sample.split('$').list()
  for at in 1..parts.size {
    field = parts[at - 1].split('"').list().reversed()[1]
    for size in [0, 1, 64, 65, 4096, 4097] {
      line = parts[..at].join(`"a"`) + "\"{"x".repeat(size)}\"" + parts[at..].join(`"a"`)
      is_allowed = if field is "text" | "token" {
        true
      } else {
        1 <= size <= if field == "document" { 4096 } else { 64 }
      }

      expect (field, size, is_accepted<T>(line)) == (field, size, is_allowed)
    }
  }
}

fn is_accepted<T: Json + Owned>(line: Str) -> Bool {
  _ = parse<T>(line) catch _ { return false }
  true
}

test "every name in a message is held to its limit" {
  for sample in hellos { check_sizes<Hello>(sample) }
  for sample in from_editors { check_sizes<FromEditor>(sample) }
}

fn answer_of(groups: [Text]) -> Text {
  `{"type":"answer","id":1,"groups":[` + groups.join(",") + "]}"
}

fn are_groups_accepted(groups: [Text]) -> Bool { is_accepted<FromPlugin>(answer_of(groups)) }

fn screened(groups: [Text]) -> Screened { parse_answer(answer_of(groups)) }

fn group_with(label: Str = "a", edits: Size = 1, watched: Size = 0) -> Text {
  edit_list = List.filled(edits, `{"start":0,"end":0,"text":""}`).join(",")
  watch_list = List.filled(watched, `{"start":0,"end":0}`).join(",")
  "\{\"label\":\"{label}\",\"edits\":[{edit_list}],\"watch\":[{watch_list}]}"
}

test "a label has 1 to 200 bytes" {
  expect are_groups_accepted([group_with(each("a", "é".repeat(100)))])
  expect not are_groups_accepted([group_with(each("", "é".repeat(100) + "a"))])
}

test "the limits on edits and watched ranges are for all of an answer's groups" {
  full = [group_with(edits: 4000, watched: 6000), group_with(edits: 6000, watched: 4000)]
  expect screened(full).status is :answered
  refused = Screened { status: :refused, answer: Answer { id: Ticket(1) } }
  expect screened([group_with(edits: 4000), group_with(edits: 6001)]) == refused
  expect screened([group_with(watched: 6000), group_with(watched: 4001)]) == refused
}

test "a group with no edits, a backward range or an unknown field is refused" {
  bad = each(
    group_with(edits: 0, watched: 1),
    `{"label":"a"}`,
    group_with().replace(`"label":"a",`, ""),
    group_with().replace(`"start":0`, `"start":1`),
    group_with().replace(`"text":""`, `"text":"","group":0`),
    group_with().replace("[]", each(`[{"start":1,"end":0}]`, `[{"start":-1,"end":0}]`)),
    group_with().replace("watch", "wacth"),
  )
  expect not are_groups_accepted([group_with(), bad])
}

test "every part of a group adds to its answer's weight" {
  line = `{"type":"answer","id":1,"groups":[` + group_with("label", edits: 2, watched: 3) + "]}"
  :answer(answer) = parse<FromPlugin>(line)
  expect answer.weight() == "label".size + (1 + 2 + 3) * 64
}
