// Messages of every kind, with a `$` in place of each string.
const hellos: List<Text> = [
  `{"type":"editor","token":$}`,
  `{"type":"plugin","name":$,"kinds":[$],"languages":[$],"priority":1,"token":$}`,
]

const from_editors: List<Text> = [
  `{"type":"open","document":$,"language":$,"version":1,"text":$}`,
  `{"type":"change","document":$,"version":2,"start":0,"end":1,"text":$}`,
  `{"type":"close","document":$}`,
  `{"type":"request","id":1,"document":$,"kind":$,"start":0,"end":1,"deadline_ms":5,`
    + `"regions":[{"start":0,"end":1,"language":$}]}`,
]

// Tries each string of a message at each size, and checks it against the limits in README.md.
fn check_sizes<T: Json + Owned>(sample: Str) {
  parts = sample.split('$').list()
  for at in 1..parts.size {
    field = parts[at - 1].split('"').list().reversed()[1]
    for size in [0, 1, 64, 65, 4096, 4097] {
      line = parts[..at].join(`"a"`) + "\"{"x".repeat(size)}\"" + parts[at..].join(`"a"`)
      is_allowed = if field is "text" | "token" {
        true
      } else {
        1 <= size <= if field == "document" { 4096 } else { 64 }
      }

      expect (field, size, is_accepted<T>(line)) == (field, size, is_allowed)
    }
  }
}

fn is_accepted<T: Json + Owned>(line: Str) -> Bool {
  _ = parse<T>(line) catch _ { return false }
  true
}

test "every name in a message is held to its limit" {
  for sample in hellos { check_sizes<Hello>(sample) }
  for sample in from_editors { check_sizes<FromEditor>(sample) }
}
