// The messages that the relay reads and writes. Each is one line of JSON.
import format
import json { Json }
import ./answer { Answer }
import ./coverage { Region }
import ./name { Name }
import ./outcome { Status }
import ./reply { Combined }
import ./work { item_weight }

pub const max_hello_size = 64 << 10
pub const max_line_size = 16 << 20
pub const max_regions = 10_000
pub const max_proposals = 10_000
pub const max_watched = 10_000

// How long a peer may be silent within a line, and how long its full socket may take nothing more.
pub const max_silence = 60s

// ## Joining

// The first message on a connection.
pub type Hello = editor(EditorHello) | plugin(PluginHello)
pub Hello is Json { tag = :member("type") }

pub data EditorHello { token: Text = "" }
pub data PluginHello { token: Text = "", profile: format.Flat<Profile> }

pub data Profile {
  name: Name,
  kinds: List<Name>,      // the kinds of request that it answers
  languages: List<Name>,  // the languages that it covers, where "*" is all of them
  priority: Int = 0,      // The higher priority wins a collision.
} where kinds.size <= 64 and languages.size <= 64

// ## What an editor sends

pub type FromEditor = open(Open) | change(Change) | close(Close) | request(Request)
pub FromEditor is Json { tag = :member("type") }

pub type DocumentName = Text where 1 <= it.size <= 4096

pub data Open { document: DocumentName, language: Name, version: Int, text: Text }

// `text` has replaced `start..end`, and `version` numbers the result.
pub data Change { document: DocumentName, version: Int, start: Size, end: Size, text: Text }
  where start <= end

pub data Close { document: DocumentName }

pub type DeadlineMs = Int where 0 <= it <= 60_000

pub data Request {
  id: Int,
  document: DocumentName,
  kind: Name,
  start: Size,
  end: Size,
  regions: List<Region> = [],  // the parts that aren't in the document's own language
  deadline_ms: DeadlineMs = 1000,
  only_range: Bool = false,  // whether the reply's edits have to be within `start..end`
} where start <= end and regions.size <= max_regions

// ## What a plugin sends

type FromPlugin = | answer(Answer)
FromPlugin is Json { tag = :member("type") }

// An answer that has too much isn't a bad message, since any long file can cause one. It's refused
// by itself, and only its id is left.
pub type Screened { pub readonly status: Status, pub readonly answer: Answer }
  claim @status is :answered or (@status is :refused and @answer.is_empty())

pub fn parse_answer(line: [u8]) -> Screened fails Problem {
  :answer(answer) = parse<FromPlugin>(line)
  screen(answer)
}

fn screen(take answer: Answer) -> Screened {
  claim result.answer.id == old answer.id
  claim result.status is :refused or result.answer == old answer

  has_too_much = answer.edits.size + answer.groups.sum(each => each.edits.size) > max_proposals
    or answer.hints.size > max_proposals
    or answer.groups.sum(each => each.watch.size) > max_watched
  if has_too_much {
    return Screened { status: :refused, answer: Answer { id: answer.id } }
  }

  Screened { status: :answered, answer }
}

// ## What the relay sends

pub type Outgoing = welcome | request(Forwarded) | reply(Reply) | error(Problem)
pub Outgoing is Json { tag = :member("type") }

// A request as a plugin sees it. `regions` are all the parts of the document that it covers.
pub data Forwarded {
  id: Int,
  kind: Text,
  document: Text,
  start: Size,
  end: Size,
  regions: List<Region>,
  deadline_ms: Int,     // the time that was left when this was made
  deadline_at_ms: Int,  // when the deadline falls by the machine's clock, since 1970
  text: Text,
}

// Roughly how many bytes it has.
pub fn Forwarded.weight(self) -> Int { @text.size + item_weight * @regions.size }

// The positions are those of the document at `version`.
pub data Reply { id: Int, document: Text, version: Int, combined: format.Flat<Combined> }

pub data Problem { code: Refusal, message: Text, document: Text? = none, id: Int? = none }

pub table Refusal    | message: Str {
  bad_message        | "that isn't a message that the relay knows"
  too_long           | "the line is too long"
  bad_token          | "that token isn't for that name"
  name_taken         | "a plugin with that name is already connected"
  too_many_plugins   | "too many plugins are connected"
  not_open           | "that document isn't open"
  too_many_documents | "too many documents are open"
  too_large          | "the document would have over 1,048,576 characters"
  out_of_range       | "that's past the end of the document"
  bad_regions        | "the regions overlap, or run past the end of the document"
  too_many_requests  | "too many requests are waiting"
  closed             | "the document was closed before the reply was ready"
  full               | "the relay is out of room"
  shutting_down      | "the relay is shutting down"
}

pub fn Refusal.problem(self) -> Problem { Problem { code: self, message: @message } }

pub fn Refusal.about(self, document: Str, id: Int? = none) -> Problem {
  Problem { ..@problem(), document, id }
}

// `capacity` is a guess at its size. A long line that outgrows it is copied, which can't be paused.
pub fn Outgoing.line(self, capacity: Int = 0) -> Text {
  var line = ""
  line.reserve(capacity)
  json.encode_to(self, edit line)
  line.push('\n')
  line
}

// A message's line. Only proofs keep the message itself, since a large one is slow to free.
pub type Written { pub readonly line: Text, pub readonly message: ProofOnly<Outgoing> }

pub fn Outgoing.written(self, capacity: Int = 0) -> Written {
  claim result.message == self and result.line == @line(capacity)

  Written { line: @line(capacity), message: proof_only(self) }
}

// Unknown fields are refused, since a misspelled one would otherwise be lost without a word.
pub fn parse<T: Json + Owned>(line: [u8]) -> T fails Problem {
  json.decode_strict<T>(line) catch e { fail Problem { code: :bad_message, message: "{e}" } }
}
