// The runtime sets these, so this notices if a new version of Stet makes NOTES.md wrong.
test "a question may take the relay to 75% of its memory, and a reply to 87.5%" {
  expect question_ceiling.of(1000 << 20) == 750 << 20
  expect reply_ceiling.of(1000 << 20) == 875 << 20
}
