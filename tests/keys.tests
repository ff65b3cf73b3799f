// Keys of different types.

import apart

test "a key can be text, a borrowed part of an item, or a tuple" {
  names: List<Text> = ["ant", "ant", "ape", "bee"]
  expect apart.widest_distance(names, name => name) == 3
  expect apart.widest_distance(names, name => name[..1]) == 1
  expect apart.widest_distance(names, name => (name.size, name[2])) == 2
}

data Topic { area: Text, level: Int }

test "a key can be a record, or a copy of part of a text" {
  lines: List<Text> = ["math:1", "math:2", "art:1"]
  expect apart.arrange(lines, line => Text(line.cut(':').0), 2) == ["math:1", "art:1", "math:2"]
  expect apart.arrange(lines, line => Topic { area: line.cut(':').0, level: 1 }, 2)
    == ["math:1", "art:1", "math:2"]
}
