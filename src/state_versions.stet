// How earlier builds stored pianists, and the upgrade that reads them.
part of state

// Version 1's keys told more titles apart, so a piece that it has as `learned`, which is
// today's `leftovers`, may be a known one.
data PianistV1 {
  name: Name,
  knows: Library = music.library([]),
  max_new_pieces: PieceCount = 0,
  learned: Frozen<List<Need>> = Frozen.of([]),
}

pub PianistV1 is store.Row

pub Pianist is store.Row {
  version = 2
  leftovers as "learned"
  fn upgrade(take old: PianistV1) -> Pianist {
    var pianist = Pianist { name: old.name, leftovers: old.learned }
    pianist.agree(old.knows, old.max_new_pieces)
    pianist
  }
}
