// The plans that have been replaced by another, which are kept so that they can be brought back.
import json { Json }
import ./naming { has_blank_name, read_mending_names }
import ./plan { Plan }

// Ten of the largest plans take about a tenth of what a browser lets a site store.
const max_shelved = 10

pub data Shelved { plan: Plan, at: Moment }

// The latest comes first.
pub data Shelf { items: List<Shelved> = [] }

pub Shelf is Json

// These plans' names are mended as those of the open plan are.
pub fn read_shelf(text: Str) -> Shelf? {
  claim if result is some(shelf) {
    every item in shelf.items { not has_blank_name(item.plan) }
  }

  saved = try json.try_decode<Shelf>(text)
  var shelf = Shelf {}
  for item in saved.items {
    shelf.items.push(Shelved { ..item, plan: try read_mending_names(json.encode(item.plan)) })
  }

  shelf
}

pub fn Shelf.put(edit self, latest: Shelved) {
  claim @items.first() == latest and @items.size <= max_shelved

  // No other plan goes, unless ten that are newer have been put here.
  claim every i, earlier in old @items {
    if i < 9 {
      any item in @items { item.plan == earlier.plan }
    }
  }

  @items.retain(item => item.plan != latest.plan)
  @items.insert(0, latest)
  @items.truncate(max_shelved)
}
