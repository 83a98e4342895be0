// Reading a week that an earlier version saved whole. It's read a night at a time, so that damage
// to one night costs no other.
import json { Json, RawJson }
import ./nights { Night }
import ./progress { Damage, Progress, Week }

data Entries is Json { nights: List<RawJson> }
data Named is Json { night: Night }

// Those versions wrote each night's name first, and its best score last.
const first_field = `{"night":"`
const last_field = `"best":`

pub fn read_week(text: Str) -> Week {
  // A sound save is read whole, just as it was written.
  claim if json.try_decode<Week>(text) is some(sound) { sound.nights.is_empty() or result == sound }

  // Any object reads as an empty Week, even if it has lost its list of nights.
  if json.try_decode<Week>(text) is some(sound) and not sound.nights.is_empty() { return sound }
  listed = json.try_decode<Entries>(text) else return week_of(text, scraps(text), is_whole: false)
  week_of(text, listed.nights.map(entry => entry.json()), is_whole: true)
}

// `entries` has the text of each night, and `is_whole` says whether the list around them was sound.
fn week_of(text: Str, entries: [Text], is_whole: Bool) -> Week {
  claim result.nights == entries.filter_map(entry => json.try_decode<Progress>(entry))

  // A night that can be read is kept, whatever lies beside it.
  claim every entry in entries {
    if json.try_decode<Progress>(entry) is some(saved) { result.nights.has(saved) }
  }

  // Nothing is dropped in silence, and there's no false alarm.
  claim (result.damage is none)
    == (is_whole and every entry in entries { json.try_decode<Progress>(entry) is not none })

  nights = entries.filter_map(entry => json.try_decode<Progress>(entry))
  if is_whole and nights.size == entries.size { return Week { nights } }
  named = entries.filter_map(entry => name_in(entry))
  lost = Night.all.filter(night => named.has(night) and nights.all(kept => kept.night != night))
  Week { nights, damage: Damage { text, lost } }
}

// What's left of each night in text that isn't a list of them, such as one that was cut short.
fn scraps(text: Str) -> List<Text> {
  text.split_text(first_field).list()[1..].map(rest => first_field + (to_its_end(rest) else rest))
}

fn to_its_end(scrap: Str) -> Str? {
  from_score = try scrap.cut_text(last_field).1
  beyond = try from_score.cut('}').1
  scrap[..scrap.size - beyond.size]
}

fn name_in(entry: Str) -> Night? {
  if json.try_decode<Named>(entry) is some(named) { return named.night }
  Night.from_name((try entry.strip_prefix(first_field)).cut('"').0)
}
