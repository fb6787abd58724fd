// Why half-edges that shared an edge still do once the unused points are gone, and no others.

part of outcome

proof fn renumbering_keeps_edges(before: [Triangle], after: [Triangle], kept: [Size]) {
  require is_renumbered(before, after, kept)

  spec (was, now) = (edges_of(before), edges_of(after))
  claim every a in 0..was.size {
    every b in 0..was.size { (was[a] == was[b]) == (now[a] == now[b]) }
  }

  prove every at in 0..was.size {
    now[at].0 <= now[at].1 < kept.size
      and was[at].0 == kept[now[at].0]
      and was[at].1 == kept[now[at].1]
  }
}
