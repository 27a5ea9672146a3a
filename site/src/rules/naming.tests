import ./sketch { cable, demand, microwave, older_plan_json, sketch, upgraded }

fn example() -> Plan {
  sketch(4, [microwave(0, 2, 5, masts: [1])], [demand(1, 2, 7)], mast_count: 2)
}

// The example as JSON, with these names for its routers.
fn with_names(names: [Text]) -> Text {
  var text = json.encode(example())
  for i, router in example().routers { text = text.replace("\"{router.name}\"", "\"{names[i]}\"") }
  text
}

fn names_read(names: [Text]) -> List<Text>? {
  read_mending_names(with_names(names)).map(plan => plan.routers.map(it => "{it.name}"))
}

test "a plan whose names repeat isn't read, however they're spelled" {
  expect read_plan(with_names(["X", "Y", "É", "E"])) is not none
  expect json.try_decode<Plan>(with_names(["X", "X", "X", "Y"])) is none
  for twin in ["É", "é", " É ", "E\u{301}"] {
    expect read_plan(with_names(["É", "Y", "Z", twin])) is none
  }

  expect read_plan(json.encode(example()).replace("Mast 2", "mast 1")) is none
}

test "a name that's taken is refused, unless it's the thing's own" {
  var plan = example()
  expect plan.add_router(Router { ..plan.routers[0], name: "d" }) fails Refusal.name_taken
  expect plan.add_mast(plan.masts[1]) fails Refusal.name_taken
  expect plan.rename_router(0, "b") fails Refusal.name_taken
  expect plan.rename_mast(0, "MAST 2") fails Refusal.name_taken
  expect plan.rename_router(0, "a") succeeds
  expect plan.rename_mast(0, "B") succeeds
}

table Gap    | spelled: Str {
  space      | " "
  tab        | "\t"
  line_break | "\n"
  no_break   | "\u{a0}"
}

fn spaced(gaps: [Gap]) -> Text { gaps.first_items(3).map(gap => gap.spelled).join("") }

test "names are the same if their words are, whatever is between and around them" (
  before: List<Gap>,
  between: List<Gap>,
  after: List<Gap>,
) {
  twin = "{spaced(before)}hunga{spaced(between)}TONGA{spaced(after)}"
  var plan = example()
  plan.rename_router(0, "Hunga Tonga")
  plan.rename_mast(0, "Hunga Tonga")
  is_router_refused = {
    plan.rename_router(1, twin)
    false
  } catch _ {
    true
  }

  is_mast_refused = {
    plan.add_mast(Mast { ..plan.masts[0], name: twin })
    false
  } catch _ {
    true
  }

  is_file_refused = read_plan(
    json.encode(example()).replace(`"A"`, `"Hunga Tonga"`).replace(`"B"`, json.encode(twin))
  ) is none
  expect [is_router_refused, is_mast_refused, is_file_refused].all(it => it != between.is_empty())
}

// The last three can't be seen either, but the name field takes them.
table Unseen  | spelled: Str {
  space       | " "
  tab         | "\t"
  line_break  | "\n"
  no_break    | "\u{a0}"
  wide_space  | "\u{3000}"
  order_mark  | "\u{feff}"
  zero_width  | "\u{200b}"
  joiner      | "\u{2060}"
  soft_hyphen | "\u{ad}"
}

test "a name that the field would refuse is refused in a file, and replaced in a saved plan" (
  first: Unseen,
  more: List<Unseen>,
  is_mast: Bool,
) {
  name = first.spelled + more.first_items(3).map(it => it.spelled).join("")
  is_refused = {
    _ = read_name(name)
    false
  } catch _ {
    true
  }

  (was, fresh) = if is_mast { (`"Mast 1"`, `"Mast 1"`) } else { (`"B"`, `"Island 1"`) }
  text = json.encode(example()).replace(was, json.encode(name))
  expect (read_plan(text) is none) == is_refused
  expect read_mending_names(text)
    == json.decode<Plan>(if is_refused { json.encode(example()).replace(was, fresh) } else { text })
}

test "repeats are numbered, and the names that were already their own are kept" {
  expect names_read(["X", "X", "x", "X 1"]) == ["X", "X 2", "x 3", "X 1"]
  long = "ʻ".repeat(30)
  expect names_read([long, long, "Y", "Z"]) == [long, "{"ʻ".repeat(28)} 1", "Y", "Z"]
}

test "each blank name gets the first that's free, and isn't numbered as a repeat" {
  expect names_read([" ", " ", "island 2", "  "])
    == ["Island 1", "Island 3", "island 2", "Island 4"]
}

test "numbering changes nothing else, and lets no other fault through" {
  saved = json.encode(example())
  expect read_mending_names(saved) == example()
  expect read_mending_names(saved.replace("Mast 2", "Mast 1"))
    == json.decode<Plan>(saved.replace("Mast 2", "Mast 1 1"))
  expect read_mending_names(saved.replace(`"b":2`, `"b":4`)) is none
}

fn with_forecast() -> Plan {
  outlook = Outlook { growth: 7, years: 3, limit: 65 }
  sketch(2, [upgraded(microwave(0, 1, 5), 2, 500)], [demand(0, 1, 10, growth: 0)], outlook: outlook)
}

test "the settings, a row's growth and an upgrade are read back, even if names are mended" {
  saved = json.encode(with_forecast())
  expect read_plan(saved) == with_forecast() and read_mending_names(saved) == with_forecast()
}

test "a plan is refused if any of those is out of range, or isn't whole" {
  saved = json.encode(with_forecast())
  for (good, bad_values) in [
    (`"growth":7`, ["-1", "101", "7.5"]),
    (`"growth":0`, ["-1", "101", "0.5"]),
    (`"years":3`, ["0", "11", "2.5"]),
    (`"limit":65`, ["49", "101", "65.5"]),
    (`"year":2`, ["0", "11", "1.5"]),
    (`"capacity":500`, ["0", "100001", "500.5"]),
  ] {
    for value in bad_values {
      text = saved.replace(good, "{good.cut(':').0}:{value}")
      expect read_plan(text) is none and read_mending_names(text) is none
    }
  }
}

test "an older plan has no growth, 5 years, a limit of 80% and no upgrades" {
  outlook = Outlook { growth: 0, years: 5, limit: 80 }
  plan = sketch(2, [cable(0, 1, 5), microwave(0, 1, 6)], [demand(0, 1, 70)], outlook: outlook)
  expect read_plan(older_plan_json) == plan and read_mending_names(older_plan_json) == plan
  expect Plan().outlook == outlook
}
