import ./samples { gutter }

test "water runs to the rim or to the bottom of a hollow" {
  drainage = Drainage(gutter([0, 4, 9, 5, 2, 3, 8, 7]))
  expect drainage.ends == [0, 0, 0, 4, 4, 4, 4, 7]
  expect drainage.course_from(6) == [6, 5, 4]
}

test "water takes the best aimed way down, which needn't be to the lowest neighbor" {
  ways = [Way { to: 1, aim: -0.7 }, Way { to: 2, aim: -0.1 }, Way { to: 3, aim: 1.0 }]
  rim = [1, 6, 11].map(height => Place { height, ways: [] })
  expect Drainage([Place { height: 10, ways }] + rim).next[0] == 2
}

test "a level hollow has one bottom" {
  expect Drainage(gutter([9, 3, 3, 3, 9])).ends == [0, 1, 1, 1, 4]
}
