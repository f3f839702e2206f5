test "the screen says what's wrong with a name, and offers others" {
  snapshot = build_snapshot()
  expect reply(snapshot, "Otter") == "Otter is free."
  expect reply(snapshot, "W0lf42") == "W0lf42 is taken. Try W0lf0, W0lf1234, W0lf5001."
  expect reply(snapshot, "Adrnin") == "Adrnin is reserved."
  expect reply(snapshot, "Ace69")
    == "Ace69 has a number that isn't allowed. Try Ace68, Ace71, Ace67."
  expect reply(snapshot, "Hippopotamuses") == "Hippopotamuses is too long."
  expect reply(snapshot, " ") == "Please type a name."
  expect reply(snapshot, each("\u{202e}nimdA", "x\u{8}Admin"))
    == "A name can't have a control character."
}
