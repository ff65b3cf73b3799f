// How the failures read when they're printed.

part of apart

pub TooCommon<K: Shown> is Shown {
  fn text(self) -> Text {
    "{distances_text(@distance, @widest)}. {too_common_text(@keys)}"
  }
}

pub Refusal<K: Shown> is Shown {
  fn text(self) -> Text {
    var text = distances_text(@distance, @widest)
    if not @too_common.is_empty() { text.add(". {too_common_text(@too_common)}") }
    if not @too_recent.is_empty() { text.add(". {too_recent_text(@too_recent)}") }
    text
  }
}

pub TooLong is Shown {
  fn text(self) -> Text {
    "keeping equal keys {@distance} apart takes more blanks than a list holds"
  }
}

// A refusal starts with this. The names go last, since there can be any number of them, and a log
// cuts a long text short.
fn distances_text(distance: Int, widest: Int) -> Text {
  "can't keep equal keys {distance} apart. The widest distance that works is {widest}"
}

fn too_common_text<K: Shown + Owned>(keys: [KeyCount<K>]) -> Text {
  names = keys.map(each => "{each.key} ({each.count} items)")
  "Too common: {names.join(", ")}"
}

fn too_recent_text<K: Shown + Owned>(keys: [RecentKey<K>]) -> Text {
  names = keys.map(each => {
    noun = if each.count == 1 { "item" } else { "items" }
    "{each.key} ({each.count} {noun}, {each.back} back)"
  })

  "Too recent: {names.join(", ")}"
}
