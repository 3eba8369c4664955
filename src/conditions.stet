// What a piece of road is like.

pub table Condition | word: Str {
  open              | "open"
  light_only        | "light-only"
  hauler_only       | "hauler-only"
  closed            | "closed"
}
