// What the script has changed in things whose contents aren't known. Two ways to one thing can't
// always be told from ways to two, so a change may be taken to affect more than it does.

// An unknown value or an object, by its id, or else a module.
pub type Root = made(Int) | imported(Text)

// Something that's reached from a root by these attributes or keys.
pub data Spot { root: Root, keys: List<Text> = [] }

pub fn Spot.child(self, key: Str) -> Spot {
  var child = copy self
  child.keys.push_unique(copy key)
  child
}

// A change to one attribute or key of a spot, or with none, to whatever it holds.
pub data Change { spot: Spot, key: Text? }

// Whether it affects reading one of these keys of the spot, or all of it if there are none.
pub fn Change.affects(self, spot: Spot, keys: [Text]) -> Bool {
  if spot.root != @spot.root { return false }
  if keys.is_empty() { return spot.keys.all(key => @spot.keys.has(key)) }
  if @key is some(key) { keys.has(key) } else { spot.keys == @spot.keys }
}

// When a change was last made, and whether what it left is the script's own, which no fact may
// state.
// It has no id if it was made while the contents were known, and stayed so.
pub data Mark { id: Int?, is_own: Bool }

pub type Changes { by_root: Map<Root, Map<Change, Mark>> }

pub fn Changes.new() -> Changes { Changes { by_root: Map() } }

// A key's new value replaces its old one, but adding to a list leaves what was in it.
pub fn Changes.add(edit self, change: Change, mark: Mark) {
  edit last = @by_root.get_or_insert(change.spot.root, Map()).get_or_insert(change, mark)
  last = Mark { id: mark.id, is_own: mark.is_own or last.is_own and change.key is none }
}

pub fn Changes.affecting(self, spots: [Spot], keys: [Text]) -> List<Mark> {
  spots.flat_map(spot => {
    marks = @by_root.get(spot.root) else return []
    marks.filter_map((change, mark) => if change.affects(spot, keys) { mark } else { none })
  })
}

// How many different changes have been made, since this id, to things that are older.
pub fn Changes.count_since(self, id: Int) -> Int {
  var count = 0
  for root, marks in @by_root {
    if root is not :made(made) or made < id {
      count += marks.count((_, mark) => mark.id is some(at) and at >= id)
    }
  }

  count
}
