// What each key does. Keys can put a drip in any cave, and tune one, as the pointer can.
import widgets/shortcuts { Command }
import ./drips { Gesture }
import ./picking { Way }

// These do nothing outside tuning.
pub type TuningKey = cave(Way) | note(Way) | no_target

pub type Action = drips(Gesture) | tune | tuning(TuningKey) | new_mountain | sound | help

pub const commands: List<Command<Action>> = [
  Command { id: :drips(:add), label: "Add a drip", keys: "w" },
  Command { id: :drips(:next), label: "Choose another drip", keys: "e" },
  Command { id: :drips(:nudge(:left)), label: "Move it left", keys: "a" },
  Command { id: :drips(:nudge(:right)), label: "Move it right", keys: "d" },
  Command { id: :drips(:nudge(:above)), label: "Raise it", keys: "r" },
  Command { id: :drips(:nudge(:below)), label: "Lower it, even into a cave", keys: "f" },
  Command { id: :drips(:remove), label: "Take it down", keys: "s" },
  Command { id: :drips(:clear), label: "Take down all drips", keys: "c" },
  Command { id: :tune, label: "Start or stop tuning", keys: "t" },
  Command { id: :tuning(:cave(:previous)), label: "Pick the cave to the left", keys: "j" },
  Command { id: :tuning(:cave(:next)), label: "Pick the cave to the right", keys: "l" },
  Command { id: :tuning(:note(:previous)), label: "Go up a note, which Enter chooses", keys: "i" },
  Command { id: :tuning(:note(:next)), label: "Go down a note", keys: "k" },
  Command { id: :tuning(:no_target), label: "Drop the cave's target", keys: "x" },
  Command { id: :new_mountain, label: "New mountain", keys: "n" },
  Command { id: :sound, label: "Sound on or off", keys: "m" },
  Command { id: :help, label: "How to play", keys: "?" },
]
