import ./answer { Proposal }
import ./coverage { Region }

fn Switchboard.add(edit self, name: Str, kind: Str = "fix", language: Str = "*") {
  @join(Profile { name, kinds: [copy kind], languages: [copy language] })
}

// Asks about "teh cat sat", whose last word is code.
fn Switchboard.ask_about(edit self, start: Size, end: Size) -> Ticket {
  var tx = Tx.for_test()
  ticket = @issue_ticket()
  @ask(edit tx, ticket, Frozen.of(Question {
    kind: "fix",
    document: "a",
    span: Span { start, end },
    only_range: false,
    text: "teh cat sat",
    layout: Layout(11, "prose", [Region { start: 8, end: 11, language: "code" }]),
    deadline: MonotonicTime.distant_future(),
  }))

  ticket
}

fn Switchboard.answer(edit self, ticket: Ticket, name: Str, text: Str) {
  var tx = Tx.for_test()
  @settle(edit tx, name, :answered, Answer {
    id: ticket,
    edits: [Proposal { start: 0, end: 3, text }],
  })
}

test "a question goes to the plugins that answer its kind and cover its range" {
  var board = Switchboard {}
  board.add("all")
  board.add("prose", language: "prose")
  board.add("code", language: "code")
  board.add("other kind", kind: "complete")
  ticket = board.ask_about(0, 3)
  expect board.outcomes(ticket).map(each => each.name).sorted() == ["all", "prose"]
  expect board.plugins.keys().filter(name => board.has_question_for(name)).sorted()
    == ["all", "prose"]
}

test "only the first answer of a plugin that was asked counts" {
  var board = Switchboard {}
  board.add("asked")
  ticket = board.ask_about(0, 3)
  board.add("latecomer")
  board.answer(ticket, "latecomer", "no")
  expect not board.is_settled(ticket)

  expect board.next_question("asked")?.0 == ticket
  board.answer(ticket, "asked", "first")
  board.answer(ticket, "asked", "second")
  expect board.is_settled(ticket)
  expect board.outcomes(ticket).map(each => each.answer.edits[0].text) == ["first"]
}

test "a plugin that leaves keeps what it answered, and isn't waited for" {
  var board = Switchboard {}, tx = Tx.for_test()
  board.add("spell")
  answered = board.ask_about(0, 3)
  unanswered = board.ask_about(0, 3)
  expect board.next_question("spell")?.0 == answered
  board.answer(answered, "spell", "the")
  board.leave(edit tx, "spell")

  board.add("spell")
  board.answer(unanswered, "spell", "from a namesake")
  expect not board.has_question_for("spell")
  expect board.outcomes(answered)[0].status is :answered
  expect board.outcomes(unanswered)[0].status is :disconnected
}

test "a call that's over leaves nothing behind" {
  var board = Switchboard {}
  board.add("slow")
  first = board.ask_about(0, 3)
  second = board.ask_about(0, 3)
  board.hang_up(first)
  board.hang_up(first)
  board.answer(first, "slow", "too late")
  expect board.calls.keys() == [second]
  expect board.next_question("slow")?.0 == second
  expect board.next_question("slow") is none
}
