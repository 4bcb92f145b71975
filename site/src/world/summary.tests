import ./helpers { drop_among, open_sand, whole_beach }

// Each different thing that's said of the first gift, as time passes.
fn story_of(take beach: Beach, seconds: Int) -> List<Text> {
  var story = List<Text>()
  for _ in 0..seconds * 10 {
    news = Summary.of(beach).entries[0].news
    if not story.has(news) { story.push(news) }
    beach.advance(0.1)
  }

  story
}

test "the news follows a gift from its fall to its thread" {
  expect story_of(drop_among([15, 10], 20), 30)[..6] == [
    "Nobody in line yet",
    "1 in line",
    "2 in line",
    "1 housed, 1 in line",
    "2 housed, 0 in line",
    "3 housed, reaching 0.1 m",
  ]
}

test "the news of a gift that's buried" {
  expect story_of(drop_among([], 40), 70) == ["Nobody in line yet", "Nobody took it"]
}

test "the totals cover every gift, and the list has the latest five" {
  var beach = drop_among([15, 10], 20)
  beach.advance(20)
  for size in 6..=10 { expect beach.drop(size, open_sand, whole_beach) }
  beach.advance(2)

  summary = Summary.of(beach)
  expect (summary.crabs, summary.gifts, summary.moves, summary.longest_chain) == (8, 6, 8, 3)
  expect summary.entries.map(entry => entry.title)
    == [10, 9, 8, 7, 6].map(size => "Your {size} mm shell")
}
