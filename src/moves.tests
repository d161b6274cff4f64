const abcd: List<Text> = ["a", "b", "c", "d"]

test "a piece moves forward, back, to the end or nowhere" {
  expect Move { piece: "d", before: "b" }.applied_to(abcd) == ["a", "d", "b", "c"]
  expect Move { piece: "a", before: "d" }.applied_to(abcd) == ["b", "c", "a", "d"]
  expect Move { piece: "b", before: none }.applied_to(abcd) == ["a", "c", "d", "b"]
  expect Move { piece: "b", before: "c" }.applied_to(abcd) == abcd
  expect Move { piece: "d", before: none }.applied_to(abcd) == abcd
}
