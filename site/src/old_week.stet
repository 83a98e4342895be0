// The week as earlier versions saved it, all under one key. This version only reads it, and does so
// a night at a time, so that damage to one night costs no other.
import json { Json, RawJson }
import ./damage { Damage }
import ./nights { Night }
import ./progress { Progress, first_visit }

pub const old_week_key = "night-market.week"

// `damage` is found as the text is read.
pub data OldWeek { nights: List<Progress> = [], damage: Damage? = none }
pub OldWeek is Json { skip damage }

pub fn OldWeek.progress(self, night: Night) -> Progress {
  @nights.first_where(saved => saved.night == night) else first_visit(night)
}

data Entries is Json { nights: List<RawJson> }
data Named is Json { night: Night }

// Those versions wrote each night's name first, and its best score last.
const first_field = `{"night":"`
const last_field = `"best":`

pub fn read_old_week(text: Str) -> OldWeek {
  // A sound save is read whole, just as it was written.
  claim if json.try_decode<OldWeek>(text) is some(sound) {
    sound.nights.is_empty() or result == sound
  }

  // Any object reads as an empty OldWeek, even if it has lost its list of nights.
  if json.try_decode<OldWeek>(text) is some(sound) and not sound.nights.is_empty() { return sound }
  listed = json.try_decode<Entries>(text) else return week_of(text, scraps(text), is_whole: false)
  week_of(text, listed.nights.map(entry => entry.json()), is_whole: true)
}

// `entries` has the text of each night, and `is_whole` says whether the list around them was sound.
fn week_of(text: Str, entries: [Text], is_whole: Bool) -> OldWeek {
  claim result.nights == entries.filter_map(entry => json.try_decode<Progress>(entry))

  // A night that can be read is kept, whatever lies beside it.
  claim every entry in entries {
    if json.try_decode<Progress>(entry) is some(saved) { result.nights.has(saved) }
  }

  // Nothing is dropped in silence, and there's no false alarm.
  claim (result.damage is none)
    == (is_whole and every entry in entries { json.try_decode<Progress>(entry) is not none })

  nights = entries.filter_map(entry => json.try_decode<Progress>(entry))
  if is_whole and nights.size == entries.size { return OldWeek { nights } }
  named = entries.filter_map(entry => name_in(entry))
  lost = Night.all.filter(night => named.has(night) and nights.all(kept => kept.night != night))
  OldWeek { nights, damage: Damage { text, lost } }
}

// What's left of each night in text that isn't a list of them, such as one that was cut short.
fn scraps(text: Str) -> List<Text> {
  text.split_text(first_field).list()[1..].map(rest => first_field + (to_its_end(rest) else rest))
}

fn to_its_end(scrap: Str) -> Str? {
  from_score = try scrap.cut_text(last_field).1
  beyond = try from_score.cut('}').1
  scrap[..scrap.size - beyond.size]
}

fn name_in(entry: Str) -> Night? {
  if json.try_decode<Named>(entry) is some(named) { return named.night }
  Night.from_name((try entry.strip_prefix(first_field)).cut('"').0)
}
