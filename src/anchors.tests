import ./production { Production }

fn bore(lines: [Text]) -> Feature {
  var production = Production.new()
  production.feed("when,bore\n{lines.join("\n")}\n")
  production.features[0]
}

fn Anchor.find(self, feature: Feature) -> Size? { find_all([self], feature, 0).get(self) }

const dated: List<Text> = ["2027-01-06 08:00,1.5", "2027-01-06 08:01,1.7", "2027-01-06 08:02,1.5"]

test "a dated measurement is found wherever it has moved to" {
  anchor = of_point(bore(dated), 2)
  expect anchor.find(bore(dated[2..])) == 0
  expect anchor.find(bore([dated[0], "garbage", "2027-01-06 08:00,9", dated[1], dated[2]])) == 3
  expect anchor.find(bore([`"2027-01-06 08:02", 1.500`])) == 0
}

test "a measurement that has changed or gone isn't found" {
  anchor = of_point(bore(dated), 2)
  expect anchor.find(bore([dated[0], dated[1], "2027-01-06 08:02,1.6"])) is none
  expect anchor.find(bore([dated[0], dated[1], "2027-01-07 08:02,1.5"])) is none
}

test "a part number that's used again the next day isn't mistaken for the first" {
  anchor = of_point(bore(["1,1.5", "2,1.7", "3,1.9"]), 2)
  expect anchor.find(bore(["1,1.6", "2,1.7", "3,1.9"])) is none
}

test "a numbered measurement is found after old lines are trimmed" {
  lines = List.filled_by(20, part => "{part},{part % 3}")
  expect of_point(bore(lines), 15).find(bore(lines[10..])) == 5
}

test "each of many like lines is found again, whatever is added" (kinds: List<u8>, kept: u8) {
  lines: List<Text> =
    kinds.first_items(30).map(kind => if kind % 5 < 3 { "x,1" } else { dated[kind % 2] })
  (earlier, later) = (bore(lines.first_items(kept)), bore(lines))
  for point in 0..earlier.samples.size { expect of_point(earlier, point).find(later) == point }
}

fn like_lines(kinds: [u8]) -> Feature {
  bore(kinds.first_items(20).map(kind => ["x,1", "x,1", "x,1", "x,2", "y,1", dated[0]][kind % 6]))
}

test "anchors that are sought together are each found where a plain search finds it" (
  noted_kinds: List<u8>,
  kept: u8,
  added_kinds: List<u8>,
) {
  noted = like_lines(noted_kinds)
  feature = like_lines(noted_kinds.first_items(kept % 20) + added_kinds)
  sought = List.filled_by(noted.samples.size, point => of_point(noted, point))
  found = find_all(sought, feature, 0)
  points = List.filled_by(feature.samples.size, point => point)
  for anchor in sought {
    expect found.get(anchor)
      == points.filter(point => anchor.fits(feature, point)).get(anchor.repeat)
  }
}
