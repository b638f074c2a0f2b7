// Holding a key down, and what Undo makes of that.
import test_tabs { BrowserTab, wait }
import ./visitor {
  age, far_end, figures, go_to, has_water, hurry_past, look, open_cave, open_one_leak,
  open_without_gpu, point_at, press_keys,
}

with test_tabs

fn hold(tab: BrowserTab, key: Str, repeats: Int) {
  tab.key_down(key)
  for _ in 0..repeats {
    wait(33ms)
    tab.key_repeat(key)
  }

  tab.key_up(key)
  wait(300ms)
}

// Whether the mark of a leak whose rate is 5 has its middle in this column.
fn is_marked_at(tab: BrowserTab, x: F64) -> Bool {
  look(tab)
  has_water(tab, x - 0.9, 50, 56) and has_water(tab, x + 1.9, 50, 56)
}

test "one Undo takes back a long hold of D or F, and brings back the later years" {
  set_time_limit(10m)
  tab = open_cave()
  open_one_leak(tab)
  hurry_past(tab, 60_000)
  go_to(tab, 21_000)
  hold(tab, "d", 59)
  expect is_marked_at(tab, 210)

  press_keys(tab, "z")
  expect is_marked_at(tab, 150)
  go_to(tab, 60_000)
  expect figures(tab) == "842,183 / 9,246 / 7,771 / 859,200"
  press_keys(tab, "y")
  expect age(tab) == 21_000 and is_marked_at(tab, 210)

  press_keys(tab, "d d z")
  expect is_marked_at(tab, 211) and not is_marked_at(tab, 210)
  press_keys(tab, "z")
  expect is_marked_at(tab, 210)

  hold(tab, "f", 20)
  expect tab.value("Drip rate") == "9"
  press_keys(tab, "z")
  expect tab.value("Drip rate") == "5"
}

test "one Undo takes back a long hold of U with the chisel" {
  set_time_limit(10m)
  tab = open_without_gpu()
  hurry_past(tab, 80_000)
  last_year = far_end(tab)
  go_to(tab, 60_000)
  tab.click("Chisel")
  point_at(tab, 55, 80)
  hold(tab, "u", 59)
  expect figures(tab) == "10,504,083 / 113,522 / 592,795 / 11,210,400"

  press_keys(tab, "z")
  expect figures(tab) == "10,627,586 / 113,522 / 469,292 / 11,210,400"
  expect far_end(tab) == last_year and tab.is_disabled("Undo")
}

// ## Any keys, held in any order

// The rate slider has the focus, so the keys that have no letter go to that.
table HeldKey | step: Int {
  a           | 0
  s           | -1
  f           | 1
  left        | -1
  right       | 1
  down        | -1
  up          | 1
  pagedown    | -1
  pageup      | 1
  home        | -8
  end         | 8
}

// Two keys can be down at once, and either may repeat.
type Finger = Int where 0 <= it <= 1
type Move = press(Finger, HeldKey) | repeat(Finger) | repeat_both | travel | undo | redo

// Undo and Redo are kept as the rates that they lead to. `maker` made the latest change, and is
// still down.
data Model {
  rate: Int,
  undos: List<Int> = [],
  redos: List<(Int, Int)> = [],
  keys: List<HeldKey?> = [none, none],
  are_ended: List<Bool> = [false, false],
  maker: Finger? = none,
}

fn Model.act(edit self, finger: Finger, key: HeldKey) {
  rate = (@rate + key.step).clamp(1, 9)
  if @are_ended[finger] or (key != :a and rate == @rate) { return }
  if @maker != finger { @undos.push(@rate) }
  (@rate, @maker) = (rate, finger)
  @redos.clear()
}

fn play(tab: BrowserTab, edit model: Model, move: Move) {
  match move {
    :press(finger, key) => if model.keys[1 - finger] != key {
      if model.keys[finger] is some(earlier) { tab.key_up(earlier.name) }
      tab.key_down(key.name)
      (model.keys[finger], model.are_ended[finger]) = (key, false)
      if model.maker == finger { model.maker = none }
      model.act(finger, key)
    }
    :repeat(finger) => if copy model.keys[finger] is some(key) {
      tab.key_repeat(key.name)
      model.act(finger, key)
    }
    :repeat_both => for finger in 0..2 { play(tab, edit model, :repeat(finger)) }
    :travel => {
      tab.press("n")
      model.are_ended.fill(true)
    }
    :undo => {
      tab.press("z")
      before = model.undos.pop() else return
      model.redos.push((before, replace(edit model.rate, before)))
      model.are_ended.fill(true)
    }
    :redo => {
      tab.press("y")
      (before, after) = model.redos.pop() else return
      model.undos.push(before)
      model.rate = after
      model.are_ended.fill(true)
    }
  }
}

test "a hold is one change unless another splits it, and travel, Undo and Redo end it" (
  moves: [Move; 24],
) {
  set_time_limit(10m)
  tab = open_without_gpu()

  // The lamp starts at 165, and the leak at 216 has a rate of 5.
  press_keys(tab, "p right right right right right right right right u")
  tab.focus("Drip rate")
  var model = Model { rate: 5 }
  for move in moves[..] + List.filled(2 * moves.size, Move.undo) {
    play(tab, edit model, move)
    wait(200ms)
    expect tab.value("Drip rate") == "{model.rate}"
    expect tab.is_disabled("Undo") == model.undos.is_empty()
    expect tab.is_disabled("Redo") == model.redos.is_empty()
  }
}
