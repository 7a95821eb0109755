import ./figure { Figure }
import ../rules/samples { Chore, maple, tended }

test "a coil shows on any wood that shows, and never on the wood that hides it" (
  chores: List<Chore>,
) {
  for piece in Figure(tended(maple, chores), :overhead).pieces {
    turns = turns_on(piece)
    expect turns.is_empty() == (piece.buried == 1.0)
    expect turns.all(((start, end)) => piece.buried <= start < end <= 1.0)
  }
}
