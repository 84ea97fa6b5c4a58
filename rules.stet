// What the search may do with each side's groups.

import ./labellings { Labelling }
import ./tables { Axis }

// A held side keeps its labelled lines where they are, and is never split or merged.
internal type Rule = free | held(Labelling)

internal data Rules { rows: Rule = :free, columns: Rule = :free }

internal fn Rules.on(self, axis: Axis) -> read Rule {
  match axis {
    :rows => @rows
    :columns => @columns
  }
}

internal fn Rule.lets_move(self, line: Int) -> Bool {
  self is not :held(labelling) or not labelling.is_labelled(line)
}
