// The rules that can differ from one chase to another. A single chase has the usual ones, and each
// reach of a hunt changes one of them.

// `net_count` is how many of the latest nets stay in the water. A net that lands at
// `fright_distance`, or nearer, frightens Loki. If he `avoids_nets`, he gets as far as he can from
// one that doesn't.
pub table Rules | net_count: Size | fright_distance: Int | avoids_nets: Bool {
  usual         | 5               | 1                    | false
  pool          | 5               | 2                    | false
  reeds         | 5               | 1                    | true
  rapids        | 4               | 1                    | false
  falls         | 5               | 0                    | false
}

// How many nets count against a word's ways out. The oldest of a full set is lifted before Loki
// next moves.
pub fn Rules.lasting_count(self) -> Size { @net_count - 1 }

pub fn Rules.is_frightened(self, distance: Int) -> Bool { distance <= @fright_distance }

// Claims go by these two and not by the table, so that a slip in it fails a proof.
pub spec fn standing(rules: Rules) -> Size {
  if rules is :rapids { 4 } else { 5 }
}

pub spec fn frightens(rules: Rules, distance: Int) -> Bool {
  match rules {
    :pool => distance <= 2
    :falls => distance <= 0
    :usual | :reeds | :rapids => distance <= 1
  }
}
