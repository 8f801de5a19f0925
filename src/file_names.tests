test "a relative name starts from the measurements' folder" {
  expect beside("g.csv", "a.csv").display() == "a.csv"
  expect beside("/g.csv", "a.csv").display() == "/a.csv"
  expect beside("data/line/g.csv", "../week 2/a.csv").display() == "data/line/../week 2/a.csv"
  expect beside("line/g.csv", "/out/a.csv").display() == "/out/a.csv"
}
