import json
import random
import test_tabs { BrowserTab, css }
import ../rules/drawing_file { Original }
import ../rules/handover { Handover }
import ../rules/mark { Ink, Pen, Touches }
import ../rules/paths
import ../rules/smoothing { CornerMode, Smoothing }
import ../rules/stroke { Sample, Stroke }
import ../rules/wobble { Wobble }
import ../testing/drivers {
  answer, choose_file, clear_sheet, inked, open_sheet, shown_smoothing, stops,
}

with test_tabs

// Its points have every digit that a float can. One is repeated, and one is out of time order.
fn fine_mark(number: Int) -> Mark {
  y = 1e-7 + F64(number) * 100.0 / 7.0
  first = Sample { x: 100.0 / 3.0, y, ms: 5 }
  var drawn = Stroke(first, Wobble { size: 10.0 / 3.0, degrees: F64(number) / 3.0 })
  for sample in [first, Sample { x: 200.005, y, ms: 900 }, Sample { x: -0.1, y: -y, ms: 40 }] {
    drawn.record(sample)
  }

  Mark { stroke: Frozen.of(drawn), pen: Pen { ink: Ink.all[number % Ink.all.size] } }
}

type Step =
  | open
  | erase(which: u8)
  | undo
  | redo
  | adjust(u8)
  | reload
  | clear
  | another_tab_draws
  | touch_up(which: u8, Touch)

type Touch = ink | steadiness | corner_mode | automatic

// What Undo or Redo would bring back. Only an opening's has a smoothing.
data Other { marks: List<Mark>, smoothing: Smoothing? = none }

// What the page should have, as plain lists. `made` keeps every new line different.
data Model {
  marks: List<Mark> = [],
  smoothing: Smoothing = Smoothing {},
  past: List<Other> = [],
  future: List<Other> = [],
  made: Int = 0,
}

// Gives what it took away.
fn Model.swap(edit self, other: Other) -> Other {
  var taken = Other { marks: replace(edit @marks, other.marks) }
  if other.smoothing is some(smoothing) { taken.smoothing = replace(edit @smoothing, smoothing) }
  taken
}

fn Model.change_to(edit self, take marks: List<Mark>, smoothing: Smoothing? = none) {
  taken = @swap(Other { marks, smoothing })
  @past.push(taken)
  @future.clear()
}

fn some_smoothing(number: Int) -> Smoothing {
  Smoothing {
    steadiness: 20 + 5 * (number % 17),
    corner_mode: CornerMode.all[number / 2 % CornerMode.all.size],
  }
}

fn Model.forget_history(edit self) {
  @past.clear()
  @future.clear()
}

// A control that's set to what it shows already sends no event.
fn Touch.make(self, edit drawn: Mark, wanted: Smoothing, on_sheet: Smoothing, tab: BrowserTab) {
  match self {
    :ink => {
      drawn.pen.ink = Ink.all[Int(wanted.corner_mode)]
      tab.press_in(drawn.pen.ink.label, "enter")
    }
    :steadiness => if wanted.steadiness != (drawn.touches.steadiness else on_sheet.steadiness) {
      drawn.touches.steadiness = wanted.steadiness
      tab.type("Steadiness", "{wanted.steadiness}")
    }
    :corner_mode => if wanted.corner_mode != (drawn.touches.corner_mode else on_sheet.corner_mode) {
      drawn.touches.corner_mode = wanted.corner_mode
      tab.type("Corners", wanted.corner_mode.label)
    }
    :automatic => if drawn.touches != Touches {} {
      drawn.touches = Touches {}
      tab.click("Back to automatic")
    }
  }
}

// Takes the step both here and on the page.
fn Model.follow(edit self, step: Step, tab: BrowserTab) {
  @made += 3
  match step {
    :open => {
      had_lines = not @marks.is_empty()
      @change_to(List.filled_by(3, i => fine_mark(@made + i)), smoothing: some_smoothing(@made))
      choose_file(tab, json.encode(Original { smoothing: @smoothing, marks: @marks }))
      if had_lines { answer(tab, "Replace mine") }
    }
    :erase(which) => if not @marks.is_empty() {
      at = Int(which) % @marks.size
      tab.press("e")
      tab.press_in("Erase line {at + 1}", "enter")
      tab.press("e")
      @change_to(@marks[..at] + @marks[at + 1..])
    }
    :touch_up(which, touch) => if not @marks.is_empty() {
      at = Int(which) % @marks.size
      tab.press("t")
      tab.press_in("Touch up line {at + 1}", "enter")
      var marks = copy @marks
      touch.make(edit marks[at], some_smoothing(which), @smoothing, tab)
      tab.press_in("Both", "t")
      if marks != @marks { @change_to(marks) }
    }
    :undo => {
      tab.press("ctrl+z")
      if @past.pop() is some(earlier) {
        taken = @swap(earlier)
        @future.push(taken)
      }
    }
    :redo => {
      tab.press("ctrl+shift+z")
      if @future.pop() is some(later) {
        taken = @swap(later)
        @past.push(taken)
      }
    }
    :adjust(choice) => {
      @smoothing = some_smoothing(choice)
      tab.type("Steadiness", "{@smoothing.steadiness}")
      tab.type("Corners", @smoothing.corner_mode.label)
      tab.click("Both")
    }
    :reload => {
      tab.reload()
      if @marks.is_empty() { tab.click("Skip for now") }
      @forget_history()
    }
    :clear => if not @marks.is_empty() {
      clear_sheet(tab)
      @change_to([])
    }
    :another_tab_draws => {
      @marks.push(fine_mark(@made))
      tab.store_file("marks/{@made.zero_pad(9)}-other", json.encode(fine_mark(@made)).bytes)
      @forget_history()
    }
  }
}

fn expect_page_follows_model(steps: [Step]) {
  tab = open_sheet()
  var model = Model {}
  for step in steps {
    model.follow(step, tab)
    expect shown_smoothing(tab)
      == "{model.smoothing.steadiness}% {model.smoothing.corner_mode.name}"
    expect tab.count(css(".raw-lines path")) == model.marks.size
    for i, drawn in model.marks {
      expect stops(tab, ".raw-lines path:nth-of-type({i + 1})")[1..] == drawn.stroke.points()
    }

    expect inked(tab, "stroke") == model.marks.map(drawn => "{drawn.pen.ink.color}")
    expect inked(tab, "d") == model.marks.map(drawn => {
      steadiness = drawn.touches.steadiness else model.smoothing.steadiness
      corner_mode = drawn.touches.corner_mode else model.smoothing.corner_mode
      paths.steadied(drawn.stroke, Smoothing { steadiness, corner_mode })
    })
  }

  // This is left until the end, since Chromium allows only ten downloads in a burst.
  if not model.marks.is_empty() {
    tab.click("Save original")
    expect json.decode<Original>(tab.downloads()[0].text()).marks == model.marks
  }
}

// A run needs Chromium, so this has a few long sessions in place of hundreds of generated ones.
test "whatever is done to a drawing, it has the right smoothing and exactly its raw points" {
  set_time_limit(3m)
  var dice = random.new(each(1, 2, 3, 4)), steps: List<Step> = [:open]
  for _ in 0..40 {
    byte = u8(dice.below(256))
    common: List<Step> = [:erase(byte), :undo, :redo]
    choices = common + common + [:open, :adjust(byte), :reload, :clear, :another_tab_draws]
    steps.push(choices[dice.below(choices.size)])
  }

  expect_page_follows_model(steps)
}

test "touch-ups change just their own line, among any other changes, undos and redos" {
  set_time_limit(3m)
  var dice = random.new(each(1, 2, 3)), steps: List<Step> = [:open]
  for _ in 0..40 {
    byte = u8(dice.below(256))
    common = Touch.all.map(touch => Step.touch_up(byte, touch)) + [:undo, :undo, :redo]
    choices = common + common + [:erase(byte), :open, :adjust(byte), :reload, :another_tab_draws]
    steps.push(choices[dice.below(choices.size)])
  }

  expect_page_follows_model(steps)
}

test "every kind of change can be undone and done again, several steps deep" {
  set_time_limit(3m)
  made: List<Step> = [:open, :erase(1), :adjust(0), :erase(0), :open, :clear]
  there_and_back = List.filled(6, Step.undo) + List.filled(4, Step.redo)
  expect_page_follows_model(made + there_and_back + [:another_tab_draws, :undo, :erase(0), :reload])
}

test "adjusting between any two steps back or forward is undone only with an opening" {
  set_time_limit(3m)
  made: List<Step> = [:open, :erase(0), :open, :open, :clear, :open]
  there_and_back = List.filled(6, Step.undo) + List.filled(6, Step.redo) + [:undo, :open, :undo]
  var steps = List<Step>()
  for i, step in made + there_and_back { steps.extend([step, :adjust(u8(11 * i))]) }
  expect_page_follows_model(steps)
}

test "tabs that all hear a closed tab's note store each of its changes just once" {
  tabs = [open_sheet(), open_sheet(), open_sheet()]
  for number in 0..2 {
    tabs[0].store_file("marks/00000000{number}-old", json.encode(fine_mark(number)).bytes)
  }

  var left = Handover {}
  left.changed["000000000-old"] = none
  left.changed["000000002-new"] = some(fine_mark(2))
  left.waiting["newest"] = fine_mark(3)
  tabs[0].store(:local, "handover", json.encode(left))
  tabs[1].reload()
  for tab in tabs {
    expect inked(tab, "stroke") == [1, 2, 3].map(number => "{fine_mark(number).pen.ink.color}")
  }

  clear_sheet(tabs[0])
  tabs[2].reload()
  expect tabs.all(tab => inked(tab, "stroke").is_empty())
}
