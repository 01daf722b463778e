// Settles ties by lot, so that neither a place in the file nor the alphabet favors anyone.
import sha256
import time { Date }

// A new order for a list. `items[place]` is the original position of the item that drew that place,
// and `places` is the inverse.
pub data Draw { items: List<Size>, places: List<Size> }

// A name's lot depends only on the date, so anyone can repeat the draw, and each season has its
// own.
pub fn draw(names: [Text], as_of: Date) -> Draw {
  // Each item draws just one place.
  claim result.items.all_distinct(item => item)
  claim every item in result.items { item < names.size }
  claim every item in 0..names.size { result.items.has(item) }

  lots = names.map(name => sha256.sha256("{as_of} {name}"))
  var items = List<Size>.filled_by(names.size, item => item)
  items.sort_with((a, b) => lots[a][..] < lots[b][..])

  var places = List<Size>.filled(names.size, 0)
  for place, item in items { places[item] = place }
  Draw { items, places }
}
