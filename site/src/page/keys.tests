fn jobs_of(event: KeyEvent) -> (Move?, Command?) { (move_for(event.code), command_for(event)) }

test "in Dvorak, the key in D's place only steps right, and the one in E's place only waves" {
  expect jobs_of(KeyEvent { code: "KeyD", key: "e" }) == (some(:right), none)
  expect jobs_of(KeyEvent { code: "KeyE", key: "." }) == (none, some(:wave))
}

test "in Russian, the key in F's place throws paint" {
  expect jobs_of(KeyEvent { code: "KeyF", key: "а" }) == (none, some(:throw_paint))
}
