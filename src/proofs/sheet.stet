// Why the order of a Set's items doesn't reach the sheet.
part of sheet

proof fn same_edges_are_picked(edges: [Edge], one: Set<Edge>, other: Set<Edge>) {
  require one == other
  claim edges.filter(edge => one.has(edge)) == edges.filter(edge => other.has(edge))

  if edges.last() is some(last) {
    prove one.has(last) == other.has(last)
    same_edges_are_picked(edges[..edges.size - 1], one, other)
  }
}
