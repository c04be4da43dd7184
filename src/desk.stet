// One editor's open documents. They belong to its connection, and no other editor sees them.
import ./document { ChangeError, Document }
import ./protocol { Change, Open, Refusal }
import ./span { Span }

pub const max_documents = 1000

// `version` is the editor's own number for the text, which the relay only passes on.
data File { document: Document, language: Text, version: Int }

pub type Desk { files: Map<Text, File> = Map() }

pub fn Desk.new() -> Desk { Desk {} }

pub fn Desk.open(edit self, open: Open) fails Refusal {
  @close(open.document)
  if @files.size >= max_documents { fail Refusal.too_many_documents }
  document = Document(open.text.char_list()) catch error { fail refusal_for(error) }
  @files[open.document] = File { document, language: open.language, version: open.version }
}

// A change that's refused closes its document. The editor's text is no longer the same as this
// one, so any position in a later reply could be wrong.
pub fn Desk.change(edit self, change: Change) fails Refusal {
  edit file = @files.get(change.document) else fail Refusal.not_open
  file.version = change.version
  span = Span { start: change.start, end: change.end }
  file.document.change(span, change.text.char_list()) catch error {
    @close(change.document)
    fail refusal_for(error)
  }
}

pub fn Desk.close(edit self, name: Str) { @files.swap_remove(name) }

table refusal_for(error: ChangeError) -> Refusal {
  :out_of_range => :out_of_range
  :too_large    => :too_large
}
