// Holding a key down, and what Undo makes of that.
import random { Rng }
import test_tabs { BrowserTab, wait }
import ../test_helpers/page_steps {
  age, drag, far_end, figures, go_to, has_water, hold, hurry_past, look, open_cave, open_one_leak,
  open_without_gpu, point_at, press_keys, tap, undo_all,
}

with test_tabs

// Whether the mark of a leak whose rate is 5 has its middle in this column.
fn is_marked_at(tab: BrowserTab, x: F64) -> Bool {
  look(tab)
  has_water(tab, x - 0.9, 50, 56) and has_water(tab, x + 1.9, 50, 56)
}

test "one Undo takes back a long hold of D or F, and brings back the later years" {
  set_time_limit(10m)
  tab = open_cave()
  open_one_leak(tab)
  hurry_past(tab, 60_000)
  go_to(tab, 21_000)
  hold(tab, "d", 59)
  expect is_marked_at(tab, 210)

  press_keys(tab, "z")
  expect is_marked_at(tab, 150)
  go_to(tab, 60_000)
  expect figures(tab) == "842,183 / 9,246 / 7,771 / 859,200"
  press_keys(tab, "y")
  expect age(tab) == 21_000 and is_marked_at(tab, 210)

  press_keys(tab, "d d z")
  expect is_marked_at(tab, 211) and not is_marked_at(tab, 210)
  press_keys(tab, "z")
  expect is_marked_at(tab, 210)

  hold(tab, "f", 20)
  expect tab.value("Drip rate") == "9"
  press_keys(tab, "z")
  expect tab.value("Drip rate") == "5"
}

test "one Undo takes back a long hold of U with the chisel" {
  set_time_limit(10m)
  tab = open_without_gpu()
  hurry_past(tab, 80_000)
  last_year = far_end(tab)
  go_to(tab, 60_000)
  tab.click("Chisel")
  point_at(tab, 55, 80)
  hold(tab, "u", 59)
  expect figures(tab) == "10,504,083 / 113,522 / 592,795 / 11,210,400"

  press_keys(tab, "z")
  expect figures(tab) == "10,627,586 / 113,522 / 469,292 / 11,210,400"
  expect far_end(tab) == last_year and tab.is_disabled("Undo")
}

test "the pointer splits a hold only if it makes a change" {
  set_time_limit(10m)
  tab = open_without_gpu()
  open_one_leak(tab)

  // U opens a leak wherever the lamp is, and X plugs whichever is chosen.
  tab.key_down("u")
  for x in [200, 250, 300] {
    drag(tab, (400, 150), (F64(x), 150))
    tab.key_repeat("u")
  }

  tab.key_up("u")
  tab.key_down("x")
  for x in [250, 200, 400, 150] {
    tap(tab, F64(x), 150)
    tab.key_repeat("x")
  }

  tab.key_up("x")
  wait(100ms)

  // The first leak, U, X, the leak that a tap opened at 400, and the rest of X.
  expect undo_all(tab) == 5
}

// ## Any keys, held in any order

// The rate slider has the focus, so the keys that have no letter go to that.
table HeldKey | step: Int {
  a           | 0
  s           | -1
  f           | 1
  left        | -1
  right       | 1
  down        | -1
  up          | 1
  pagedown    | -1
  pageup      | 1
  home        | -8
  end         | 8
}

// Two keys can be down at once, and either may repeat.
type Finger = Int where 0 <= it <= 1
type Move = press(Finger, HeldKey) | repeat(Finger) | travel | undo | redo

fn draw_move(edit luck: Rng) -> Move {
  finger = Finger(luck.below(2))
  match luck.below(20) {
    0..=5 => :press(finger, HeldKey.all[luck.below(HeldKey.all.size)])
    6 => :travel
    7 | 8 => :undo
    9 => :redo
    else => :repeat(finger)
  }
}

// Undo and Redo are kept as the rates that they lead to. `maker` made the latest change, and is
// still down.
data Model {
  rate: Int,
  undos: List<Int> = [],
  redos: List<(Int, Int)> = [],
  keys: List<HeldKey?> = [none, none],
  are_ended: List<Bool> = [false, false],
  maker: Finger? = none,
}

fn Model.act(edit self, finger: Finger, key: HeldKey) {
  rate = (@rate + key.step).clamp(1, 9)
  if @are_ended[finger] or (key != :a and rate == @rate) { return }
  if @maker != finger { @undos.push(@rate) }
  (@rate, @maker) = (rate, finger)
  @redos.clear()
}

fn play(tab: BrowserTab, edit model: Model, move: Move) {
  match move {
    :press(finger, key) => if model.keys[1 - finger] != key {
      if model.keys[finger] is some(earlier) { tab.key_up(earlier.name) }
      tab.key_down(key.name)
      (model.keys[finger], model.are_ended[finger]) = (key, false)
      if model.maker == finger { model.maker = none }
      model.act(finger, key)
    }
    :repeat(finger) => if copy model.keys[finger] is some(key) {
      tab.key_repeat(key.name)
      model.act(finger, key)
    }
    :travel => {
      tab.press("n")
      model.are_ended.fill(true)
    }
    :undo => {
      tab.press("z")
      before = model.undos.pop() else return
      model.redos.push((before, replace(edit model.rate, before)))
      model.are_ended.fill(true)
    }
    :redo => {
      tab.press("y")
      (before, after) = model.redos.pop() else return
      model.undos.push(before)
      model.rate = after
      model.are_ended.fill(true)
    }
  }
}

// A page takes seconds to open, so there are a few long runs.
test "a hold is one change unless another splits it, and travel, Undo and Redo end it" {
  set_time_limit(10m)
  tab = open_without_gpu()

  // The lamp starts at 165, and the leak at 216 has a rate of 5.
  press_keys(tab, "p right right right right right right right right u")
  tab.focus("Drip rate")
  var model = Model { rate: 5 }, luck = random.new(each(0..8))
  var moves = List<Move>()
  for _ in 0..120 { moves.push(draw_move(edit luck)) }
  for move in moves + List.filled(50, Move.undo) {
    play(tab, edit model, move)
    wait(200ms)
    expect tab.value("Drip rate") == "{model.rate}"
    expect tab.is_disabled("Undo") == model.undos.is_empty()
    expect tab.is_disabled("Redo") == model.redos.is_empty()
  }
}
