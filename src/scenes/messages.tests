// Writes the lines that a scene's peers send, and picks apart those that they receive.
import json
import /src/protocol

// ## Writing

// Adds a field to a message. `value` is JSON.
pub fn with_field(line: Str, name: Str, value: Str) -> Text {
  "{line[..line.size - 1]},{json.quote(name)}:{value}}"
}

pub fn editor_hello(token: Str? = none) -> Text {
  var message = json.object().put("type", "editor")
  if token is some(given) { message = message.put("token", given) }
  message.finish()
}

pub fn hello(
  name: Str,
  kind: Str = "fix",
  language: Str = "*",
  priority: Int = 0,
  token: Str? = none,
) -> Text {
  var message = json.object()
    .put("type", "plugin")
    .put("name", name)
    .put("kinds", [kind])
    .put("languages", [language])
    .put("priority", priority)
  if token is some(given) { message = message.put("token", given) }
  message.finish()
}

pub fn open(text: Str, document: Str = "a") -> Text {
  json.object()
    .put("type", "open")
    .put("document", document)
    .put("language", "prose")
    .put("version", 1)
    .put("text", text)
    .finish()
}

pub fn change(version: Int, start: Int, end: Int, text: Str, document: Str = "a") -> Text {
  json.object()
    .put("type", "change")
    .put("document", document)
    .put("version", version)
    .put("start", start)
    .put("end", end)
    .put("text", text)
    .finish()
}

pub fn request(
  id: Int,
  start: Int,
  end: Int,
  deadline_ms: Int = 5000,
  regions: Str = "[]",
  document: Str = "a",
  kind: Str = "fix",
  only_range: Bool = false,
) -> Text {
  message = json.object()
    .put("type", "request")
    .put("id", id)
    .put("document", document)
    .put("kind", kind)
    .put("start", start)
    .put("end", end)
    .put("deadline_ms", deadline_ms)
    .raw("regions", regions)
  if only_range { message.put("only_range", true).finish() } else { message.finish() }
}

// An edit or a hint, as its start, its end and its text.
pub type Edit = (Int, Int, Str)

pub fn edit_list(edits: [Edit]) -> Text {
  items = edits.map(((start, end, text)) => {
    json.object().put("start", start).put("end", end).put("text", text).finish()
  })

  "[{items.join(",")}]"
}

pub fn group(label: Str, edits: [Edit], watch: [(Int, Int)] = []) -> Text {
  ranges = watch.map(((start, end)) => json.object().put("start", start).put("end", end).finish())
  more = if watch.is_empty() { "" } else { ",\"watch\":[{ranges.join(",")}]" }
  "\{\"label\":{json.quote(label)},\"edits\":{edit_list(edits)}{more}}"
}

// An answer whose fields, after its id, are just as they're written.
pub fn answer_with(id: Int, fields: Str) -> Text { "\{\"type\":\"answer\",\"id\":{id},{fields}}" }

pub fn answer(id: Int, edits: [Edit], groups: [Text] = [], hints: [Edit] = []) -> Text {
  var line = answer_with(id, "\"edits\":{edit_list(edits)}")
  if not groups.is_empty() { line = with_field(line, "groups", "[{groups.join(",")}]") }
  if not hints.is_empty() { line = with_field(line, "hints", edit_list(hints)) }
  line
}

// ## Reading

pub const welcome = `{"type":"welcome"}`

pub fn field_of(line: Str, name: Str) -> Text { json.parse(line).at(name).json() }

pub fn code_of(line: Str) -> Text { json.parse(line).at("code").text() }

// An error's code, or any other message's type.
pub fn type_or_code_of(line: Str) -> Text {
  if field_of(line, "type") == `"error"` {
    code_of(line)
  } else {
    json.parse(line).at("type").text()
  }
}

pub fn id_in(line: Str) -> Int { json.parse(line).at("id").int() }

pub fn time_left_in(line: Str) -> Int { json.parse(line).at("deadline_ms").int() }

pub fn deadline_in(line: Str) -> Int { json.parse(line).at("deadline_at_ms").int() }

pub fn reply_in(line: Str) -> protocol.Reply {
  :reply(reply) = json.decode<protocol.Outgoing>(line) else panic("not a reply: {line}")
  reply
}

pub fn edits_in(line: Str) -> List<Text> {
  reply_in(line).combined.value.edits
    .map(each => "{each.source} {each.start}..{each.end} {each.text}")
}

pub fn statuses_in(line: Str) -> List<Text> {
  reply_in(line).combined.value.plugins.map(each => "{each.name} {each.status.name}")
}

pub fn counts_in(line: Str) -> List<Text> {
  reply_in(line).combined.value.plugins
    .map(each => "{each.name}: {each.outside} outside, {each.stale} stale")
}

pub fn verdicts_in(line: Str) -> List<Text> {
  json.parse(line).at("groups").items().map(each => each.at("status").text())
}
