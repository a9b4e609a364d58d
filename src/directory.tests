test "nodes have the positions that a Set would give them" (added: List<u8>, asked: u8) {
  var directory = Directory(), model = Set<NodeId>()
  for id in added.map(number => NodeId(number)) {
    if model.add(id) { expect directory.add(id) == model.size - 1 }
  }

  expect directory.ids == model.keys()
  for id in model.keys() + [NodeId(asked)] { expect directory.position(id) == model.position(id) }
}
