import url

expect Link { night: :wednesday, number: 12 }.address("https://fair.test/games/")
  == "https://fair.test/games/?night=wednesday&market=12"

test "any market's link is read as that market" (link: Link) {
  query = url.parse(link.address("https://fair.test/"))?.query else panic("a link has a query")
  expect read_link(url.find_param(query, "night"), url.find_param(query, "market")) == :market(link)
}

test "a number is in digits, from 0 to 4294967295" {
  for (digits, number) in [("0", 0), ("007", 7), ("4294967295", 4294967295)] {
    expect read_link("friday", digits) == :market(Link { night: :friday, number: u32(number) })
  }

  too_large = ["4294967296", "18446744073709551617"]
  for wrong in too_large[..] + ["", "-1", "-0", "+1", "2.5", "1e3", "0x1", "1_0", " 1", "1 ", "٣"] {
    expect read_link("friday", wrong) == :no_market
  }
}

test "a night is its whole name, in lower case" {
  expect read_link(each("sunday", "Friday", "FRIDAY", "fri", "friday ", "4", ""), "3") == :no_market
}

expect read_link("friday", none) == :no_market and read_link(none, "3") == :no_market
expect read_link(none, none) == :nothing
