import ./layer { Kind }

test "a label is kept only while some penalty has it" {
  ann = Place { rank: 0, kind: Kind { source: "load/Ann/Ann", amount: 1 } }
  bob = Place { rank: 0, kind: Kind { source: "load/Bob", amount: 1 } }
  var index = LabelIndex()
  index.update(ann, is_held: true)
  index.update(bob, is_held: true)
  index.update(ann, is_held: false)
  expect index.listings.keys().sorted() == ["Bob", "load"]
  index.update(bob, is_held: false)
  expect index.listings.is_empty()
}
