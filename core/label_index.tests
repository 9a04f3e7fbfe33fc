test "a label is kept only while some penalty has it" {
  ann = Place { rank: 0, kind: Kind { source: "load/Ann/Ann", amount: 1 } }
  bob = Place { rank: 0, kind: Kind { source: "load/Bob", amount: 1 } }
  var index = LabelIndex()
  index.update(ann, is_held: true)
  index.update(bob, is_held: true)
  index.update(ann, is_held: false)
  expect index.places.keys().sorted() == ["Bob", "load"]
  index.update(bob, is_held: false)
  expect index.places.is_empty()
}
