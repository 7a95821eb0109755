// The care that a tree is given from one season to the next.
import json { Json }

// `lean` is how many degrees new growth turns toward the sun.
pub table Sun | label: Str | phrase: Str          | lean: F64 {
  left        | "Left"     | "sun from the left"  | -22.0
  overhead    | "Above"    | "sun from above"     | 0.0
  right       | "Right"    | "sun from the right" | 22.0
}

Sun is Json

// `growth` scales the length of new shoots and the wood that leaves lay down, in percent.
pub table Feed | label: Str | phrase: Str    | growth: Size {
  lean         | "Lean"     | "lean feeding" | 100
  rich         | "Rich"     | "rich feeding" | 140
}

Feed is Json

pub data Care { sun: Sun = :overhead, feed: Feed = :lean }
pub Care is Json
