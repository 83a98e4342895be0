import ./samples { played }

test "a week that the page wrote reads back whole, with no damage" (nights: List<Progress>) {
  expect read_old_week(json.encode(OldWeek { nights })) == OldWeek { nights }
}

test "a character that's lost, changed or added costs at most the night that it's in" {
  set_time_limit(120s)
  nights = [Night.monday, Night.tuesday, Night.saturday].map(played)
  text = json.encode(OldWeek { nights })
  (stray, gone) = (each("", "x", "7", `"`, `\`, ",", "[", "]", `{`, `}`), each(0, 1))
  for at in 0..text.size {
    damaged = "{text[..at]}{stray}{text[at + gone..]}"
    week = read_old_week(damaged)
    for saved in nights {
      if damaged.contains(json.encode(saved)) { expect week.progress(saved.night) == saved }
    }

    expect week.nights.size == 3 or week.damage is not none
  }
}

test "a save that's cut short anywhere keeps just the nights that are whole" {
  nights = Night.all.map(played)
  text = json.encode(OldWeek { nights })
  for size in 0..text.size {
    week = read_old_week(text[..size])
    expect week.nights == nights.filter(saved => text[..size].contains(json.encode(saved)))
    expect week.damage is not none
  }
}

test "a night that's nested far too deeply costs only itself" {
  friday = `{"night":"friday","moves":` + "[".repeat(20_000) + "]".repeat(each(0, 20_000)) + `}`
  week = read_old_week(`{"nights":[` + "{friday},{json.encode(played(:monday))}" + `]}`)
  expect week.nights == [played(:monday)] and week.damage?.lost == [Night.friday]
}
