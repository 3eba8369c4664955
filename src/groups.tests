type Few = Int where 0 <= it < 8
type Step = join(Few, Few) | undo

test "groups agree with a label for each item, through any joins and undos" (
  is_marked: [Bool; 8],
  steps: List<Step>,
) {
  var groups = Groups(is_marked), labels = List.filled_by(8, item => Size(item))
  var history = List<(Size, List<Size>)>()
  for step in steps {
    match step {
      :join(a, b) => {
        history.push((groups.checkpoint(), labels))
        groups.join(a, b)
        labels = labels.map(label => if label == labels[a] { labels[b] } else { label })
      }
      :undo => {
        (checkpoint, earlier) = history.pop() else continue
        groups.undo_to(checkpoint)
        labels = earlier
      }
    }

    for a in 0..8 {
      for b in 0..8 {
        is_together = labels[a] == labels[b]
        expect groups.are_together(a, b) == is_together
        expect groups.any_marked_with(a, item => item == b) == (is_together and is_marked[b])
      }
    }
  }
}
