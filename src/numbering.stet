// Gives each different list of counts a place, in the order that they first come up.

pub type Numbering { places: Map<List<Size>, ()> = Map() }

pub spec fn Numbering.items(self) -> [List<Size>] {
  opaque

  claim result.size == @places.size and result.all_distinct(item => item)

  @places.entry_list().map(entry => entry.key)
}

pub fn Numbering.new() -> Numbering { Numbering {} }

pub fn Numbering.size(self) -> Size { @places.size }

pub fn Numbering.place_of(edit self, item: List<Size>) -> Size {
  claim never panics
  claim result < @items().size and @items()[result] == item
  claim @items() == (old self).items() or @items() == (old self).items() + [item]

  @places.position_or_insert(item, ())
}

pub fn Numbering.list(self) -> List<List<Size>> {
  claim never panics
  claim result == @items()

  @places.keys()
}
