import ./sketch { demand, link, sketch }

fn example() -> Plan {
  sketch(4, [link(0, 2, 5, masts: [1])], [demand(1, 2, 7)], mast_count: 2)
}

// The example as JSON, with these names for its routers.
fn with_names(names: [Text]) -> Text {
  var text = json.encode(example())
  for i, router in example().routers { text = text.replace("\"{router.name}\"", "\"{names[i]}\"") }
  text
}

fn names_read(names: [Text]) -> List<Text>? {
  read_numbering_repeats(with_names(names)).map(plan => plan.routers.map(it => "{it.name}"))
}

test "a plan whose names repeat isn't read, however they're spelled" {
  expect read_plan(with_names(["X", "Y", "É", "E"])) is not none
  expect json.try_decode<Plan>(with_names(["X", "X", "X", "Y"])) is none
  for twin in ["É", "é", " É ", "E\u{301}"] {
    expect read_plan(with_names(["É", "Y", "Z", twin])) is none
  }

  expect read_plan(json.encode(example()).replace("Mast 2", "mast 1")) is none
}

test "a name that's taken is refused, unless it's the thing's own" {
  var plan = example()
  expect plan.add_router(Router { ..plan.routers[0], name: "d" }) fails Refusal.name_taken
  expect plan.add_mast(plan.masts[1]) fails Refusal.name_taken
  expect plan.rename_router(0, "b") fails Refusal.name_taken
  expect plan.rename_mast(0, "MAST 2") fails Refusal.name_taken
  expect plan.rename_router(0, "a") succeeds
  expect plan.rename_mast(0, "B") succeeds
}

test "repeats are numbered, and the names that were already their own are kept" {
  expect names_read(["X", "X", "x", "X 1"]) == ["X", "X 2", "x 3", "X 1"]
  long = "ʻ".repeat(30)
  expect names_read([long, long, "Y", "Z"]) == [long, "{"ʻ".repeat(28)} 1", "Y", "Z"]
}

test "numbering changes nothing else, and lets no other fault through" {
  saved = json.encode(example())
  expect read_numbering_repeats(saved) == example()
  expect read_numbering_repeats(saved.replace("Mast 2", "Mast 1"))
    == json.decode<Plan>(saved.replace("Mast 2", "Mast 1 1"))
  expect read_numbering_repeats(saved.replace(`"b":2`, `"b":4`)) is none
}
