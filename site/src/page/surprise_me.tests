import test_tabs { BrowserTab, css }
import ../player { fold_at_once, listed_rooms, open_link, tape, tape_seams }
import ../world/design { Design }
import ../world/room_code { design_for }

with test_tabs

fn ask_for(tab: BrowserTab, difficulty: Str) {
  tab.click("Surprise me")
  tab.click(difficulty)
}

fn room_in(tab: BrowserTab) -> Design {
  design_for(tab.address().strip_prefix("/#room=") else "") else panic("she isn't in a new room")
}

test "forty Easy surprises are 37 different rooms and three repeats, even across a reload" {
  set_time_limit(240s)
  tab = open_link("/")
  tab.set_frame_rate(1)
  var seen = Set<Text>()
  for asked in 0..40 {
    if asked == 30 { tab.reload() }
    ask_for(tab, "Easy")
    expect seen.has(tab.address()) == (asked >= 37)
    seen.add(tab.address())
  }

  expect listed_rooms(tab).size == 37
}

test "a surprise opens untaped as it was promised, and once it's solved offers another like it" {
  set_time_limit(240s)
  difficulty = each(Difficulty.all)
  tab = open_link("/")
  ask_for(tab, difficulty.title)
  first = room_in(tab)
  expect Difficulty.nearest_to(first) == difficulty and tab.count(css(".ribbon")) == 0
  expect tab.count(css(".you")) == if difficulty == :easy { 1 } else { 0 }
  expect tab.texts(css(".wall")).all(name => name.starts_with("Wall") == (difficulty == :hard))
  tape_seams(tab, first.level(), first.room.seams)
  fold_at_once(tab)
  expect tab.texts(css(".verdict .choices button")) == ["Back to the room", "Another surprise"]
  tab.click("Another surprise")
  expect room_in(tab) != first and Difficulty.nearest_to(room_in(tab)) == difficulty
  expect tab.count(css("dialog")) == 0 and listed_rooms(tab).size == 2
}

test "a wrong answer in a new room offers no surprise" {
  tab = open_link("/#room=tjwpcqgjbwmw")
  tape(tab, "Rose", "Gold")
  tape(tab, "Fern", "Plum")
  fold_at_once(tab)
  expect tab.texts(css(".verdict .choices button")) == ["Back to the room"]
}
