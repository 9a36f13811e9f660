expect sites.size == junction_count
expect Turn.all.map(turn => neighbor(0, turn)) == [some(5), some(12), some(6)]

test "the sinkholes are the top level, and the springs the bottom one" {
  junction = Junction(each(0..junction_count))
  expect (site(junction).level == 0) == (junction < sinkhole_count)
  expect (site(junction).level == last_level) == (junction >= first_spring)
  expect (spring_at(junction) is not none) == (junction >= first_spring)
}

test "there's a way down from everywhere but a spring" {
  junction = Junction(each(0..junction_count))
  expect Turn.all.any(turn => neighbor(junction, turn) is not none) == (junction < first_spring)
}
