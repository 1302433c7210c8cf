// The wares, and what's on the stalls.
import random { Rng }
import ./traders { Trader }

// A player buys a ware by its name.
pub table Ware | seller: Trader | points: Int {
  twine        | :pip           | 2
  candles      | :pip           | 3
  lantern      | :pip           | 4
  eggs         | :mab           | 2
  figs         | :mab           | 3
  honey        | :mab           | 4
  nails        | :osric         | 2
  ink          | :osric         | 3
  kettle       | :osric         | 4
  ribbon       | :wren          | 2
  dice         | :wren          | 3
  mask         | :wren          | 4
}

const ware_count = 12

// A ware has no price once it's sold out.
pub type Market { prices: [Size?; ware_count] }

pub fn Market.of(lots: [(Ware, Size)]) -> Market {
  var market = Market { prices: [none; ware_count] }
  for (ware, price) in lots { market.prices[Int(ware)] = price }
  market
}

// Returns full stalls. Better wares tend to cost more, but there are bargains.
pub fn Market.deliver(edit rng: Rng) -> Market {
  claim result.is_full()

  var market = Market.of([])
  for ware in Ware.all {
    market.prices[Int(ware)] = 3 * ware.points - 4 + rng.below(5)
  }

  market
}

// Says whether every ware is for sale, at a price that suits its points.
pub spec fn Market.is_full(self) -> Bool {
  every ware: Ware {
    @price(ware) is some(price) and (ware.points, price) is (2, 2..=6) | (3, 5..=9) | (4, 8..=12)
  }
}

pub fn Market.price(self, ware: Ware) -> Size? { @prices[Int(ware)] }

// Returns the wares that are left on a trader's stall, with their prices.
pub fn Market.stall(self, seller: Trader) -> List<(Ware, Size)> {
  claim every ware: Ware, price: Size {
    result.has((ware, price)) == (ware.seller == seller and @price(ware) == price)
  }

  Ware.all.filter(ware => ware.seller == seller).filter_map(ware => (ware, try @price(ware)))
}

pub fn Market.sell_out(edit self, sold: Ware) {
  claim every ware: Ware {
    @price(ware) == if ware == sold { none } else { (old self).price(ware) }
  }

  @prices[Int(sold)] = none
}
