test "the slips that make a similar tag" {
  expect is_similar("1234", each("1284", "1324", "2134", "124", "234", "12345", "01234", "12É4"))
  expect not is_similar("1234", each("1234", "4231", "1288", "12", "123456", "2143", "345"))
}

// Every tag of up to four characters, from three.
fn small_tags() -> List<Text> {
  var tags: List<Text> = ["1", "2", "É"]
  for at in 0..39 {
    for c in ["1", "2", "É"] { tags.push("{tags[at]}{c}") }
  }

  tags
}

test "the index finds what comparing every pair does, both ways round" {
  tags = small_tags()
  index = Index(tags)
  for tag in tags {
    expect index.near(tag).map(at => tags[at]) == tags.filter(other => is_similar(other, tag))
  }
}
