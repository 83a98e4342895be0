// Ways to damage a saved night, and the notice of it, for tests of today's keys and of the old
// week.
import test_tabs { BrowserTab }

// Each way to spoil a night's text, and whether that leaves its name to be read.
pub table Harm | sound: Str             | spoiled: Str            | leaves_name: Bool {
  wrong_type   | `"is_tip":false`       | `"is_tip":"x"`          | true
  out_of_range | `"main_rating":20`     | `"main_rating":0`       | true
  cord_loop    | `"source":"generator"` | `"source":"a"`          | true
  lost_field   | `,"is_tip":false`      | ""                      | true
  field_twice  | `"number":1`           | `"number":1,"number":1` | true
  lost_bracket | `"moves":[`            | `"moves":`              | true
  lost_quote   | `"number"`             | `"number`               | true
  stray_brace  | `,"number"`            | `},"number"`            | true
  unknown_name | `day"`                 | `"`                     | false
  lost_start   | `{"night":`            | ""                      | false
}

pub const friday_notice = "Part of the save couldn't be read. Friday starts afresh."

pub fn has_notice(tab: BrowserTab) -> Bool { tab.screen().contains("couldn't be read") }
