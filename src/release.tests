import ./testing/samples { filed }

test "an application's JSON has only the optional fields that it uses" {
  plain = `{"id":"A1","company":"A","filed_at":"1970-01-01T00:00:00Z","blocks":[[0,0],[1,0]]`
  expect json.encode(filed("A1", 0, "##")) == plain + "}"
  expect json.encode(filed("A1", 0, "##", accept_part: true, targets: "(1,0) (0,0)"))
    == plain + `,"accept_part":true,"targets":[[1,0],[0,0]]}`
}
