// Every list and sentence on the page goes by names, so no two routers or masts get the same one.
import unicode
import ./plan { Mast, Name, Plan, Refusal, Router }

pub fn rename_router(edit plan: Plan, index: Size, typed: Str) {
  name = read_name(typed, plan.routers.map(router => router.name), index)
  plan.set_router(index, Router { ..plan.routers[index], name })
}

pub fn rename_mast(edit plan: Plan, index: Size, typed: Str) {
  name = read_name(typed, plan.masts.map(mast => mast.name), index)
  plan.set_mast(index, Mast { ..plan.masts[index], name })
}

fn read_name(typed: Str, names: [Name], own: Size) -> Name {
  name = Name.of(unicode.trim(typed)) else fail Refusal.bad_name
  for index, other in names {
    if index != own and unicode.name_key(other) == unicode.name_key(name) {
      fail Refusal.name_taken
    }
  }

  name
}

// The first of "Island 1", "Island 2" and so on that's free.
pub fn unused_name(noun: Str, names: [Name]) -> Name {
  var number = 1
  while names.any(name => unicode.name_key(name) == unicode.name_key("{noun} {number}")) {
    number += 1
  }

  Name.of("{noun} {number}") else panic("the noun is short")
}
