// How earlier builds stored pieces and libraries, and the upgrades that read them.
part of music

// Version 1's keys kept more spaces, and version 2's kept each kind of i and quote. So the last
// upgrade makes them again from the titles.
data PieceV1 { title: Text, key: Text }
data PieceV2 { title: Text, key: Text, is_unaccompanied: Bool = false }
data LibraryV1 { keys: Frozen<Set<Text>>, titles: Frozen<List<Text>> }
data LibraryV2 { keys: Frozen<Set<Text>>, titles: Frozen<List<Text>> }
pub PieceV1 is store.Row
pub LibraryV1 is store.Row

pub PieceV2 is store.Row {
  version = 2
  fn upgrade(take old: PieceV1) -> PieceV2 { PieceV2 { title: old.title, key: old.key } }
}

pub LibraryV2 is store.Row {
  version = 2
  fn upgrade(take old: LibraryV1) -> LibraryV2 { LibraryV2 { keys: old.keys, titles: old.titles } }
}

// Stet checks that an upgrade forgets no field. `_ = old.key` and `_ = old.keys` tell it that these
// two drop the old keys on purpose.
pub Piece is store.Row {
  version = 3
  fn upgrade(take old: PieceV2) -> Piece {
    _ = old.key
    Piece { title: old.title, key: key_of(old.title), is_unaccompanied: old.is_unaccompanied }
  }
}

pub Library is store.Row {
  version = 3
  fn upgrade(take old: LibraryV2) -> Library {
    _ = old.keys
    Library { keys: Frozen.of(Set.of(old.titles.map(title => key_of(title)))), titles: old.titles }
  }
}
