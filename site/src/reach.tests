// Whether each control can be reached, with nothing lying over it.
import json
import test_tabs { BrowserTab, css, open_tab }
import ./progress { Progress, Week }
import ./wiring { Outlet, Wiring }

with test_tabs

fn open_still(width: Int, height: Int) -> BrowserTab {
  tab = open_tab("/")
  tab.resize(width, height)
  tab.set_reduced_motion(true)
  tab
}

fn load(tab: BrowserTab, saved: Progress) {
  tab.store(:local, "night-market.week", json.encode(Week { nights: [saved] }))
  tab.store(:local, "night-market.night", json.encode(saved.night))
  tab.reload()
}

test "on a phone, a cord can be removed when another's plug hangs just above its corner" {
  var drawing = Wiring(4, 20)
  for cord in [Outlet.a, Outlet.b] { drawing.add_cord(cord, 10) }
  drawing.plug_in(:cord(:b), :a)
  for place in 0..4 {
    drawing.plug_in(:stall(place), if place == 0 { :a } else { :b })
  }

  tab = open_still(390, 800)
  load(tab, Progress { night: :monday, drawing })
  tab.point_at("Remove Cord A", 12, 12)
  tab.pointer_down()
  tab.pointer_up()
  expect tab.texts(css(".box .title")) == ["Generator", "Cord B"]
}
