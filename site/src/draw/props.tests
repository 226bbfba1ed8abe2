test "a sign faces whoever reads it, from either side" {
  (post, north) = (vec2(3.0, 2.0), vec2(0.0, 1.0))
  expect sign_board(post, north, vec2(0.0, 3.0)).facing == north
  expect sign_board(post, north, vec2(0.0, 1.0)).facing == -north
}
