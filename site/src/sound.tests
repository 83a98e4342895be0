import test_tabs { css, open_tab }

type Ear {}

Ear is Speaker {
  fn play(self, _from: F64, _to: F64, _length: F64, _delay: F64) {}
}

test "a trial that holds, a flip and a blackout each make a sound, unless Sound is off"
    with test_tabs, Speaker = Ear {} {
  tab = open_tab("/")
  presses = each(0, 1, 2)
  for _ in 0..presses { tab.click("Sound") }
  for control in ["Power on", "Popcorn", "Power on"] {
    heard = Speaker.play.calls.size
    tab.click(control)
    expect (Speaker.play.calls.size > heard) == (presses != 1)
  }

  expect tab.texts(css(".blew")) == ["1", "0"]
}
