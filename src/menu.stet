// The ways to make change that the player is offered, given the coins that they keep.
import ./coins { Coins }
import ./fair { Deal, Offer }
import ./kept { Kept }

// Unlike a Deal, a menu may have ways left off. It remembers the list that it was cut by, since the
// player may change theirs while it's shown.
pub type Menu { pub readonly offer: Offer, pub readonly ways: List<Coins>, pub readonly kept: Kept }

// The ways that hand over the cursed coin are one group, and the rest another. Each is cut by
// itself, so that keeping a coin never decides who gets the cursed one.
pub fn Menu.of(deal: Deal, kept: Kept) -> Menu {
  claim result.offer == deal.offer and result.kept == kept
  claim result.ways.is_empty() == deal.changes.is_empty()
  claim result.ways == deal.changes.filter(
    way => kept.is_spared_by(way) or every other in deal.changes {
      if other.has_curse() == way.has_curse() { not kept.is_spared_by(other) }
    }
  )

  with_curse = cut(deal.changes.filter(way => way.has_curse()), kept)
  without_curse = cut(deal.changes.filter(way => not way.has_curse()), kept)
  prove every way in deal.changes {
    (with_curse.has(way) or without_curse.has(way))
      == (kept.is_spared_by(way) or every other in deal.changes {
        if other.has_curse() == way.has_curse() { not kept.is_spared_by(other) }
      })
  }

  // What's left keeps the deal's order.
  ways = deal.changes.filter(way => with_curse.has(way) or without_curse.has(way))
  Menu { offer: deal.offer, ways, kept }
}

// Leaves off the ways that hand over a kept coin, unless they all do.
fn cut(group: [Coins], kept: Kept) -> List<Coins> {
  claim every way: Coins {
    result.has(way)
      == (group.has(way)
        and (kept.is_spared_by(way) or group.all(other => not kept.is_spared_by(other))))
  }

  sparing = group.filter(way => kept.is_spared_by(way))
  if sparing.is_empty() { copy group } else { sparing }
}
