// Items and keys that are borrowed.

import apart

test "items can be borrowed" {
  words = "ant ape bee".words().list()
  expect apart.arrange(words, word => word[0], 2) == ["ant", "bee", "ape"]
  expect apart.spread(words, word => word[0]) == ["ant", "bee", "ape"]
  expect apart.pad(words, word => word[0], 3) == ["ant", "bee", none, "ape"]
}

test "what has played needn't be padded, and its keys can be borrowed" {
  played: List<Text> = ["ant", "bee"]
  names: List<Text> = ["ape", "cat"]
  expect apart.widest_distance_after(played, names, name => name) is none
  expect apart.widest_distance_after(played, names, name => name[..1]) == 3
}

test "borrowed items can be held back, by a borrowed key" {
  words = "ant ape asp bee".words().list()
  batch = apart.hold_back(words[..1], words[1..], word => word[..1], 2)
  expect batch.order == ["bee", "ape"] and batch.held == ["asp"]
}

test "borrowed items can be cut off, by a borrowed key" {
  words = "ant ape asp bee".words().list()
  batch = apart.hold_back_with_limit(words[..1], words[1..], word => word[..1], 3, 0)
  expect batch.order.is_empty() and batch.held == ["ape", "asp", "bee"]
}
