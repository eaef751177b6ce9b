// The three controllers, and the messages between them. One visit goes like this:
//
//     dispatch --docked--> restraint --hooked--> door
//     dispatch <-released- restraint <--closed-- door
//
// `docked` and `hooked` are questions, which are repeated until `released` and `closed` answer
// them. Each message states a fact about one visit that has already been saved, so it does no harm
// if it comes late or twice. `jammed` takes the place of `hooked` while the hook is stuck off.

pub type Node = door | restraint | dispatch

// Dispatch numbers the visits from 1, and never uses a number twice. 0 means "no visit yet".
pub type Visit = Size

pub table Kind | from: Node | to: Node {
  docked       | :dispatch  | :restraint  // A trailer is in the bay.
  hooked       | :restraint | :door       // The hook is on.
  jammed       | :restraint | :door       // The hook should be on, but was off.
  closed       | :door      | :restraint  // Loading is over, and won't be permitted again.
  released     | :restraint | :dispatch   // The hook is off, and won't go on again.
}

pub data Message { kind: Kind, visit: Visit }

Message is Shown {
  fn text(self) -> Text { "{@kind}({@visit})" }
}
