// Finds the ear tags that are easily taken for one another.

// True if one character was misread, dropped or added, or two neighbors were swapped.
pub fn is_similar(one: Str, other: Str) -> Bool {
  a = one.char_list()
  b = other.char_list()
  var same = 0
  while same < min(a.size, b.size) and a[same] == b[same] { same += 1 }
  if a.size == b.size + 1 { return a[same + 1..] == b[same..] }
  if b.size == a.size + 1 { return b[same + 1..] == a[same..] }
  if a.size != b.size or same == a.size { return false }
  a[same + 1..] == b[same + 1..]
    or (a[same] == b[same + 1] and a[same + 1] == b[same] and a[same + 2..] == b[same + 2..])
}

// Returns the tag, and each way to drop one of its characters. Two similar tags always share one
// of these, which saves comparing every pair in a large herd.
fn keys_of(tag: Str) -> List<Text> {
  var keys: List<Text> = [tag], at = 0
  for c in tag.chars {
    keys.push("{tag[..at]}{tag[at + c.utf8_size()..]}")
    at += c.utf8_size()
  }

  keys
}

pub type Index { tags: List<Text>, by_key: Map<Text, List<Int>> }

pub fn Index.new(take tags: List<Text>) -> Index {
  var by_key = Map<Text, List<Int>>()
  for at, tag in tags {
    for key in keys_of(tag) { by_key.get_or_insert(key, []).push(at) }
  }

  Index { tags, by_key }
}

// Returns the positions of the tags that are similar to this one, in order.
pub fn Index.near(self, tag: Str) -> List<Int> {
  var found = List<Int>()
  for key in keys_of(tag) {
    if @by_key.get(key) is some(sharing) { found.extend(sharing) }
  }

  found.sort()
  found.dedup()
  found.filter(at => is_similar(tag, @tags[at]))
}
