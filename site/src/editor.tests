import test_tabs { BrowserTab, css, open_tab }
import ./player { draw_monday, move_plug, open_muted, pick, plug_of, set_fuse }

with test_tabs

test "a drawing predicts its loads and its blackout, and follows a change of fuse" {
  tab = open_tab("/")
  draw_monday(tab)
  pick(tab, ["Noodles", "Ices", "Popcorn", "Arcade"])
  expect tab.texts(css(".box .load")) == ["6 A would hold", "9 A would blow it"]
  expect tab.is_visible("It predicts a blackout at Noodles, Popcorn and Arcade.")
  expect tab.count(css(".cable.outlet-a.dead")) == 3 and tab.count(css(".cable.live")) == 1
  tab.click("Stronger fuse in Cord A")
  tab.click("Stronger fuse in Cord A")
  expect tab.texts(css(".box .load")) == ["15 A would blow it", "9 A would hold"]
  tab.click("Weaker fuse in Cord A")
  expect tab.value("Cord A fuse, in amps") == "8"
}

test "a rating that isn't a whole number from 1 to 99 is put back" {
  tab = open_tab("/")
  set_fuse(tab, "Generator", each("", "0", "100", "2.5", "x"))
  tab.click("Noodles")
  expect tab.value("Generator fuse, in amps") == "15" and tab.is_disabled("Undo")
}

test "a cord is only offered the outlets that make no loop, and there are four cords" {
  tab = open_tab("/")
  for _ in 0..4 { tab.click("Add a cord") }
  expect tab.is_disabled("Add a cord")
  move_plug(tab, "Cord B", "Cord A")
  expect tab.is_focused("Cord B plug, in Cord A")
  tab.click(plug_of("Cord A"))
  expect tab.texts(css(".socket"))
    == ["Plug into Generator", "Plug into Cord C", "Plug into Cord D"]
  tab.press("escape")
  expect tab.count(css(".socket")) == 0
}

test "a cord that's removed while its plug is held is let go, and comes back by Undo" {
  tab = open_tab("/")
  draw_monday(tab)
  tab.click(plug_of("Cord A"))
  tab.click("Remove Cord A")
  expect tab.is_visible("Arcade plug, in Generator") and tab.count(css(".socket")) == 0
  tab.click("Undo")
  expect tab.is_visible("Arcade plug, in Cord A") and tab.count(css(".socket")) == 0
  tab.click("Redo")
  expect tab.count(css(".box")) == 1
}

test "a plug that's dragged goes into the box where it's dropped, or else back" {
  tab = open_tab("/")
  tab.resize(1280, 900)
  tab.click("Add a cord")
  tab.drag(plug_of("Noodles"), css(".box.outlet-a"))
  expect tab.is_visible("Noodles plug, in Cord A") and tab.count(css(".socket")) == 0
  tab.drag(plug_of("Ices"), css("h1"))
  expect tab.is_visible("Ices plug, in Generator") and tab.count(css(".socket")) == 0
}

test "a dragged plug follows the pointer to a box, and Escape puts it back" {
  tab = open_tab("/")
  tab.resize(1280, 900)
  tab.click("Add a cord")
  tab.point_at(plug_of("Noodles"), 14, 14)
  tab.pointer_down()
  tab.point_at(css(".box.outlet-a"), 40, 20)
  expect tab.count(css(".socket")) == 2
  expect tab.bounding_box("Plug into Cord A") == tab.bounding_box(css(".box.outlet-a"))
  expect tab.bounding_box(plug_of("Noodles")).overlaps(tab.bounding_box(css(".box.outlet-a")))
  tab.press("escape")
  tab.pointer_up()
  expect tab.is_visible("Noodles plug, in Generator") and tab.count(css(".socket")) == 0
}

test "a finger can drag a plug, or tap it and then a box" {
  tab = open_tab("/")
  tab.resize(390, 900)
  tab.click("Add a cord")
  tab.finger_down(plug_of("Noodles"), 14, 14)
  tab.finger_move(css(".box.outlet-a"), 40, 20)
  tab.finger_up()
  tab.tap(plug_of("Ices"))
  tab.tap("Plug into Cord A")
  expect tab.count(css(".plug.outlet-a")) == 2
}

test "each plug hangs under its own stall, and the buried cords are counted" {
  tab = open_tab("/")
  expect tab.texts(css(".toolbar h2")) == ["Your drawing · 1 cord is buried here"]
  for name in ["Noodles", "Ices", "Popcorn", "Arcade"] {
    (stall, plug) = (tab.bounding_box(name), tab.bounding_box(plug_of(name)))
    expect (stall.x + stall.width / 2.0 - plug.x - plug.width / 2.0).abs() < 1.0
  }
}

test "a rating that's typed just before a finger drags a plug goes into the drawing" {
  tab = open_tab("/")
  tab.resize(390, 900)
  tab.click("Add a cord")
  tab.type("Cord A fuse, in amps", "1")
  tab.finger_down(plug_of("Noodles"), 14, 14)
  tab.finger_move(css(".box.outlet-a"), 40, 20)
  tab.finger_up()
  expect tab.texts(css(".guidance")) == ["It predicts a blackout at Noodles."]
  tab.reload()
  expect tab.value("Cord A fuse, in amps") == "1"
}

type Grip = mouse_drag | clicks | keys | taps | finger_drag

fn move_by(tab: BrowserTab, grip: Grip) {
  (plug, box) = (plug_of("Noodles"), css(".box.outlet-a"))
  match grip {
    :mouse_drag => tab.drag(plug, box)
    :clicks => move_plug(tab, "Noodles", "Cord A")
    :keys => {
      tab.press_in(plug, "enter")
      tab.press_in("Plug into Cord A", "enter")
    }
    :taps => {
      tab.tap(plug)
      tab.tap("Plug into Cord A")
    }
    :finger_drag => {
      tab.finger_down(plug, 14, 14)
      tab.finger_move(box, 40, 20)
      tab.finger_up()
    }
  }
}

test "however a plug is moved, a rating that was being typed is saved, as the step before" {
  set_time_limit(120s)
  tab = open_tab("/")
  tab.resize(390, 900)
  tab.click("Add a cord")
  for turn, grip in Grip.all {
    amps = "{turn + 1}"
    tab.type("Cord A fuse, in amps", amps)
    move_by(tab, grip)
    expect tab.is_visible("Noodles plug, in Cord A")
    tab.click("Undo")
    tab.reload()
    expect tab.is_visible("Noodles plug, in Generator")
    expect tab.value("Cord A fuse, in amps") == amps
  }
}

test "the line under the drawing says what to do next, and then what the drawing predicts" {
  tab = open_muted()
  expect guidance_in(tab) == "When some stalls go dark together, add a cord for them."
  tab.click("Add a cord")
  expect guidance_in(tab) == "Drag a plug onto a cord, or press one and then the other."
  tab.click(plug_of("Popcorn"))
  expect guidance_in(tab) == "Now choose the box that it goes into."
  tab.click("Plug into Cord A")
  expect guidance_in(tab) == "It predicts that this lineup holds."

  pick(tab, [])
  expect guidance_in(tab) == "Switch on some stalls to see what it predicts."
  expect tab.texts(css(".headline")) == ["Pick some stalls to switch on."]
  expect tab.is_disabled("Open the market")
  expect tab.texts(css(".opening .lineup")) == ["Switch on your busiest lineup to open."]
}

fn guidance_in(tab: BrowserTab) -> Text { tab.texts(css(".guidance"))[0] }
