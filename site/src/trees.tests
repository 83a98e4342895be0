// Random wirings, which tests share.
import random { Rng }
import ./stalls { Stall, total_draw }
import ./wiring { Outlet, Wiring, max_rating }

// Each cord is plugged into an outlet that's there before it, and each stall into any. The
// generator is 20 A, and each cord 10 A.
pub fn any_tree(stall_count: Int, cords: [Outlet], edit rng: Rng) -> Wiring {
  var tree = Wiring(stall_count, 20)
  for cord in cords {
    source = any_outlet(tree, edit rng)
    tree.add_cord(cord, 10)
    tree.plug_in(:cord(cord), source)
  }

  for place in 0..stall_count { tree.plug_in(:stall(place), any_outlet(tree, edit rng)) }
  tree
}

fn any_outlet(tree: Wiring, edit rng: Rng) -> Outlet {
  outlets = tree.outlets()
  outlets[rng.below(outlets.size)]
}

// Eight stalls and four cords.
pub fn tangle(seed: Int) -> Wiring {
  var rng = random.new(seed)
  any_tree(8, Outlet.all[1..], edit rng)
}

// Its ratings tend to be near what its stalls draw.
pub fn any_wiring(stalls: [Stall], cords: Int, edit rng: Rng) -> Wiring {
  var tree = any_tree(stalls.size, Outlet.all[1..cords + 1], edit rng)
  for outlet in tree.outlets() {
    most = total_draw(stalls, tree.stalls_on(outlet)).clamp(1, max_rating)
    tree.set_rating(outlet, 1 + max(rng.below(most), rng.below(most)))
  }

  tree
}
