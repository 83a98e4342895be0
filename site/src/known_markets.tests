// A saved night holds only its market's number, so these have to stay as they were first dealt. If
// one fails, games that are under way would change too. Undo what did it, or else give the
// nights a new `key_prefix` in save_keys.stet and stop reading the old week. Only then write the
// new markets here.
import codec
import sha256
import ./market { Market }
import ./nights { Night, deal }
import ./wiring { Outlet }

// All that there is to a market: each fuse and its source, then each stall's amps, crowd and
// outlet.
fn spelled_out(dealt: Market) -> Text {
  var lines: List<Text> = ["generator {dealt.wiring.rating(:generator)} A"]
  for outlet in Outlet.all {
    cord = dealt.wiring.cords.get(outlet) else continue
    lines.push("cord {outlet.name} {cord.rating} A, in {cord.source.name}")
  }

  for place, stall in dealt.stalls {
    outlet = dealt.wiring.sockets[place]
    lines.push("{stall.trade.name} {stall.draw} A for {stall.crowd}, in {outlet.name}")
  }

  lines.join("\n")
}

test "each night's first market is the one that saved games were played in" {
  expect spelled_out(deal(:monday, 1)) == """
    generator 10 A
    cord a 7 A, in generator
    noodles 2 A for 2, in a
    ices 6 A for 8, in generator
    popcorn 3 A for 5, in a
    arcade 4 A for 3, in a
    """

  expect spelled_out(deal(:tuesday, 1)) == """
    generator 14 A
    cord a 10 A, in generator
    cord b 10 A, in generator
    arcade 2 A for 3, in b
    karaoke 6 A for 8, in b
    tea 4 A for 3, in b
    popcorn 5 A for 3, in a
    grill 7 A for 9, in a
    """

  expect spelled_out(deal(:wednesday, 1)) == """
    generator 21 A
    cord a 14 A, in generator
    cord b 11 A, in a
    fish 4 A for 3, in b
    ices 2 A for 2, in b
    grill 8 A for 6, in generator
    tea 6 A for 7, in a
    karaoke 7 A for 6, in b
    noodles 3 A for 3, in generator
    """

  expect spelled_out(deal(:thursday, 1)) == """
    generator 19 A
    cord a 14 A, in generator
    cord b 11 A, in a
    cord c 9 A, in generator
    noodles 3 A for 3, in c
    popcorn 6 A for 8, in c
    arcade 7 A for 7, in a
    karaoke 5 A for 4, in b
    fish 8 A for 6, in b
    grill 4 A for 6, in c
    """

  expect spelled_out(deal(:friday, 1)) == """
    generator 28 A
    cord a 25 A, in generator
    cord b 21 A, in a
    cord c 18 A, in b
    arcade 5 A for 4, in generator
    tea 6 A for 8, in c
    grill 7 A for 6, in c
    karaoke 4 A for 5, in c
    noodles 3 A for 2, in c
    popcorn 8 A for 8, in b
    ices 9 A for 9, in a
    """

  expect spelled_out(deal(:saturday, 1)) == """
    generator 24 A
    cord a 19 A, in generator
    cord b 11 A, in a
    cord c 11 A, in a
    cord d 12 A, in generator
    grill 2 A for 2, in b
    popcorn 4 A for 6, in c
    tea 8 A for 9, in b
    ices 7 A for 8, in c
    arcade 6 A for 4, in c
    noodles 3 A for 2, in b
    karaoke 5 A for 3, in d
    fish 9 A for 9, in d
    """
}

// A small change to the survey or the margin may alter only one market in many.
fn digest_of_markets(night: Night) -> Text {
  numbers = List.filled_by(100, number => number) + [Int(u32.max_value())]
  text = numbers.map(number => spelled_out(deal(night, number))).join("\n\n")
  codec.hex(sha256.sha256(text)[..8])
}

test digest_of_markets {
  :monday    => "899674bf6436a1a2"
  :tuesday   => "b10adb975fe7a881"
  :wednesday => "1ee16552fe386e4b"
  :thursday  => "2c03514237d1953f"
  :friday    => "8ada90c54c779a38"
  :saturday  => "3555f3907a873204"
}

// A save doesn't hold its budget either.
expect Night.all.map(night => night.spares) == [7, 10, 10, 12, 12, 16]
