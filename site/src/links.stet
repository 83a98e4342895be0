// A link to a market, which is its night and its number.
import ./nights { Night }

// It holds nothing else, so it can't tell of the wiring or of anyone's play.
pub data Link { night: Night, number: u32 }

// `page` is the page's own address, with no query.
pub fn Link.address(self, page: Str) -> Text { "{page}?night={@night.name}&market={@number}" }

// What an address asks for.
pub type Request = nothing | no_market | market(Link)

// `night` and `market` are those parameters of the address, if it has them.
pub fn read_link(night: Str?, market: Str?) -> Request {
  claim (result is :nothing) == (night is none and market is none)
  claim every link: Link {
    (result == :market(link))
      == (night == link.night.name and market?.parse_digits(10) == Int(link.number))
  }

  if night is none and market is none { return :nothing }
  :market(named(night, market) else return :no_market)
}

fn named(night: Str?, market: Str?) -> Link? {
  number = try (try market).parse_digits(10)
  Link { night: try Night.from_name(try night), number: try u32.of(number) }
}

// Nobody is sent to another market than the one whose name and number were written.
pub proof fn reads_back(link: Link) {
  claim read_link(link.night.name, "{link.number}") == :market(link)
}
