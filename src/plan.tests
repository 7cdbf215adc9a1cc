test "an old plan's crew is a rota of one" {
  older = ChamberV1 { id: 7, name: "Top", hours: 4.5, bundles: 40 }
  chamber = Chamber { id: 7, name: "Top", hours: 4.5, bundles: 40 }
  expect Chamber.upgrade(older) == chamber
  expect Chamber.upgrade(ChamberV1 { ..older, crew_id: "pine" })
    == Chamber { ..chamber, rota: ["pine"] }
}
