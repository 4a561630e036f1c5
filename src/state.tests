import ./fixtures { minute }

test "an upgrade forgets a leftover piece that the pianist lists as known in another spelling" {
  needs =
    music.distinct_pieces(["FAZIL SAY: SONATA", "Air"]).map(piece => Need { piece, at: minute(0) })
  knows = music.library(["Fazıl Say: Sonata"])
  saved = PianistV1 { name: "Pat", knows, max_new_pieces: 2, learned: Frozen.of(needs) }
  expect Pianist.upgrade(saved)
    == Pianist { name: "Pat", knows, max_new_pieces: 2, leftovers: Frozen.of([needs[1]]) }
}
