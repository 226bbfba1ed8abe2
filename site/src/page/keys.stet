// What each key does. They're known by where they are on the keyboard, so that they keep their
// places in any layout. Those that steer her do so for as long as they're held.
import ../world/visit { Steering }

type Move = forward | back | left | right | turn_left | turn_right

table move_for(code: Str) -> Move? {
  "ArrowUp" or "KeyW"   => :forward
  "ArrowDown" or "KeyS" => :back
  "KeyA"                => :left
  "KeyD"                => :right
  "ArrowLeft"           => :turn_left
  "ArrowRight"          => :turn_right
  else                  => none
}

pub type Command = throw_paint | wave | drop_pick

pub fn command_for(event: KeyEvent) -> Command? {
  // Whatever it types, F's place throws and E's waves, once for each press.
  spec is_fresh = not event.repeat and not event.ctrl and not event.alt and not event.meta
  claim (result == :throw_paint) == (is_fresh and event.code == "KeyF")
  claim (result == :wave) == (is_fresh and event.code == "KeyE")

  // No key does two things.
  claim result is none or move_for(event.code) is none

  if event.repeat or is_for_browser(event) or move_for(event.code) is not none { return none }
  match event.code {
    "KeyF" => :throw_paint
    "KeyE" => :wave
    // Escape goes by its name, since people move it to other keys.
    _ if event.key == "Escape" and not event.shift => :drop_pick
    else => none
  }
}

fn is_for_browser(event: KeyEvent) -> Bool { event.ctrl or event.meta or event.alt }

var held = Map<Text, Move>()

pub live steering = Steering {
  forward: strength(:forward) - strength(:back),
  right: strength(:right) - strength(:left),
  turn: strength(:turn_right) - strength(:turn_left),
}

fn strength(move: Move) -> F64 {
  if @held.any((_, other) => other == move) { 1.0 } else { 0.0 }
}

pub fn press(event: KeyEvent) {
  // On a Mac, the browser's shortcuts hide the release of any other key.
  if is_for_browser(event) { return release_all() }
  move = move_for(event.code) else return
  event.prevent_default()
  @held[event.code] = move
}

pub fn release(event: KeyEvent) { _ = @held.swap_remove(event.code) }

pub fn release_all() { @held = Map<Text, Move>() }

// A key that's let go in another window is never reported.
task release_on_blur {
  loop {
    await Window.wait_for(["blur"])
    release_all()
  }
}
