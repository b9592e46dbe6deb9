// Says which of the things that the audience thought possible lead to which new ones: from the
// tallies before an answer to those after it, or from tallies to the displays that they round to.
//
// Either side is a list, and a "place" is a position in it. A `[Bool]` marks some of the places.

// One way to reach a place: the place that it's from, and its position among that one's targets.
pub data Link { from: Size, branch: Size }

pub type Links {
  pub readonly targets: List<List<Size>>,  // for each old place, the new ones that it leads to
  pub readonly sources: List<List<Link>>,  // for each new place, the links that lead to it
}
  claim every from, row in @targets {
    every branch, to in row {
      to < @sources.size and @sources[to].has(Link { from, branch })
    }
  }

  claim every to, row in @sources {
    every link in row { leads_to(@targets, link, to) }
  }

pub spec fn leads_to(targets: [List<Size>], link: Link, to: Int) -> Bool {
  link.from < targets.size and targets[link.from].get(link.branch) == to
}

pub spec fn is_marked(marks: [Bool], place: Int) -> Bool {
  0 <= place < marks.size and marks[place]
}

// Marks the new places that a marked one leads to.
pub spec fn Links.image(self, marks: [Bool]) -> [Bool] {
  opaque

  claim result.size == @sources.size
  claim every to, row in @sources {
    result[to] == any link in row { is_marked(marks, link.from) }
  }

  @sources.map(row => any link in row { is_marked(marks, link.from) })
}

// The same, by any branch but one.
pub spec fn Links.image_except(self, marks: [Bool], branch: Int) -> [Bool] {
  opaque

  claim result.size == @sources.size
  claim every to, row in @sources {
    result[to] == any link in row { link.branch != branch and is_marked(marks, link.from) }
  }

  @sources.map(row => any link in row { link.branch != branch and is_marked(marks, link.from) })
}

pub spec fn without(marks: [Bool], places: [Size]) -> [Bool] {
  opaque

  claim result.size == marks.size
  claim every place, mark in marks { result[place] == (mark and not places.has(place)) }

  range_list(0, marks.size).map(place => marks[place] and not places.has(place))
}

pub spec fn Links.is_branch_of(self, all: Links, branch: Int) -> Bool {
  @sources.size == all.sources.size
    and @targets.size == all.targets.size
    and every from, row in @targets { row.size == 1 and all.targets[from].get(branch) == row[0] }
}

pub fn Links.new(take targets: List<List<Size>>, new_places: Size) -> Links {
  proved require every row in targets {
    every to in row { to < new_places }
  }

  claim never panics
  claim result.targets == old targets and result.sources.size == new_places

  var sources = List.filled(new_places, List<Link>())
  for from, row in targets {
    for branch, to in row { sources[to].push(Link { from, branch }) }
  }

  Links { targets, sources }
}

// Keeps just one branch from each place.
pub fn Links.only(self, branch: Size) -> Links {
  proved require every row in @targets { branch < row.size }
  claim never panics
  claim result.is_branch_of(self, branch)

  Links(@targets.map(row => [row[branch]]), @sources.size)
}

pub fn Links.reached_from(self, marks: [Bool]) -> List<Bool> {
  require marks.size == @targets.size
  claim never panics
  claim result == @image(marks)

  @sources.map(row => row.any(link => marks[link.from]))
}

// Returns the new places that `places` lead to, and that no other marked place does. They're
// sorted, so that equal sets are equal lists.
pub fn Links.reached_only_from(self, marks: [Bool], places: [Size]) -> List<Size> {
  require marks.size == @targets.size
  proved require every place in places { is_marked(marks, place) }
  claim never panics
  claim every to in result { is_marked(@image(marks), to) }
  claim without(@image(marks), result) == @image(without(marks, places))

  among = Set.of(places)
  var found = @targets_of(places)
  found.retain(to => @sources[to].all(link => not marks[link.from] or among.has(link.from)))
  found.sort()
  prove every to in found {
    to < @sources.size and any link in @sources[to] { places.has(link.from) }
  }

  prove every to, row in @sources {
    found.has(to)
      == ((any link in row { places.has(link.from) })
        and every link in row { not marks[link.from] or places.has(link.from) })
  }

  prove every to in 0..@sources.size {
    without(@image(marks), found)[to] == @image(without(marks, places))[to]
  }

  found
}

// Returns the branch by which the marked places lead to this one, or none unless there's just one.
pub fn Links.only_branch(self, marks: [Bool], to: Size) -> Size? {
  require marks.size == @targets.size, to < @sources.size
  claim never panics
  claim if result is some(branch) {
    any row in @targets { branch < row.size }
  }

  claim every branch: Size {
    (result == branch) == (@image(marks)[to] and not @image_except(marks, branch)[to])
  }

  row = @sources[to]
  first = try row.first_where(link => marks[link.from])
  if row.all(link => link.branch == first.branch or not marks[link.from]) {
    first.branch
  } else {
    none
  }
}

fn Links.targets_of(self, places: [Size]) -> List<Size> {
  proved require every from in places { from < @targets.size }
  claim never panics
  claim every to: Size {
    result.has(to) == any from in places { @targets[from].has(to) }
  }

  var found = Set<Size>()
  for at, from in places {
    invariant every to: Size {
      found.has(to) == any done in places[..at] { @targets[done].has(to) }
    }

    found.extend(@targets[from])
  }

  found.into_list()
}
