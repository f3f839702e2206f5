// A sign-up screen for a small game. It tries the names that it's given, or else a few of its own.

import names { Builder, Rules, Snapshot }

fn main() {
  // A server would build these bytes now and then, and send them to its sign-up screens.
  snapshot = Snapshot.from_bytes(build_snapshot().to_bytes())

  var wanted = Env.args().map(argument => argument.utf8_lossy())
  if wanted.is_empty() {
    wanted = ["Otter", "Wolf", "W0lf42", "Bond007", "Adrnin", "Ace69"]
  }

  for name in wanted { Console.print(reply(snapshot, name)) }
}

fn build_snapshot() -> Snapshot {
  var builder = Builder(Rules { max_length: 12, barred: [69, 420] })
  builder.add_reserved("Admin")
  for name in ["Wolf", "Bond007", "Bond008", "Ace70"] { builder.add_taken(name) }
  for number in 1..=5000 {
    if number != 1234 { builder.add_taken("Wolf{number}") }
  }

  builder.finish()
}

fn reply(snapshot: Snapshot, name: Str) -> Text {
  problem = match snapshot.check(name) {
    :free => return "{name} is free."
    :blank => return "Please type a name."
    :misleading => return "A name can't have a control character."
    :reserved => return "{name} is reserved."
    :too_long => "is too long"
    :barred => "has a number that isn't allowed"
    :taken => "is taken"
  }

  others = snapshot.suggest(name, 3)
  if others.is_empty() { "{name} {problem}." } else { "{name} {problem}. Try {others.join(", ")}." }
}
