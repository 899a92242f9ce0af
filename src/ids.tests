test "a list has just the numbers in its ranges" {
  set = parse("0-2,8,10-11") else panic("it's a list")
  expect range_of(13).filter(id => set.has(id)) == [0, 1, 2, 8, 10, 11]
  expect parse("")?.is_empty() == true
}

test "other text is refused" {
  expect parse(each("3-1", "1,", "a", "-1", "1-2-3", " 1", "99999999999")) is none
}

test "neighbors are written as a range" { expect "{of([5, 0, 2, 1, 2, 7, 8])}" == "0-2,5,7-8" }

test "a number that's listed twice counts once" {
  expect ["", "3", "4-9,0-5,6", "0-2147483647"].map(text => parse(text)?.size())
    == [0, 1, 10, 1 << 31]
}

type SmallId = Int where 0 <= it <= 12

test "sets agree with plain lists, and read back" (first: List<SmallId>, second: List<SmallId>) {
  set = of(first.map(id => Id(id)))
  expect parse("{set}") == set
  for id in 0..=12 { expect set.has(id) == first.has(id) }
  expect set.overlaps(of(second.map(id => Id(id)))) == first.any(id => second.has(id))
}

test "so do their unions and intersections" (first: List<SmallId>, second: List<SmallId>) {
  (ours, theirs) = (first.map(id => Id(id)), second.map(id => Id(id)))
  expect union([of(ours), of(theirs)]) == of(ours + theirs)
  expect of(ours).intersection(of(theirs)) == of(ours.filter(id => theirs.has(id)))
}

fn range_of(count: Size) -> List<Int> { List.filled_by(count, id => id) }
