// Names that are typed, made up by the page, or read from a file.
import json { Json }
import unicode
import ./plan {
  Demand, Link, Mast, Name, Outlook, Plan, Refusal, Router, is_same_name, max_masts, max_routers,
}

// What a new router or mast is called, before its number.
pub const router_noun = "Island"
pub const mast_noun = "Mast"

pub fn read_name(typed: Str) -> Name {
  claim fails == (is_blank(typed) or unicode.trim(typed).size > 60)

  Name.of(unicode.trim(typed)) else fail Refusal.bad_name
}

pub fn is_blank(name: Str) -> Bool { unicode.trim(name).is_empty() }

pub fn has_blank_name(plan: Plan) -> Bool {
  plan.routers.any(router => is_blank(router.name)) or plan.masts.any(mast => is_blank(mast.name))
}

// The first of "Island 1", "Island 2" and so on that's free. A long noun is cut to leave room.
pub fn unused_name(noun: Str, names: [Name]) -> Name {
  claim every name in names { not is_same_name(name, result) }

  var number = 1
  loop {
    numbered = Name.of("{noun.first_bytes(56)} {number}") else panic("there are few names")
    if not names.any(name => is_same_name(name, numbered)) { return numbered }
    number += 1
  }
}

pub fn read_plan(text: Str) -> Plan? {
  claim if result is some(plan) {
    are_different(plan.routers.map(router => router.name))
      and are_different(plan.masts.map(mast => mast.name))
  }

  claim if result is some(plan) { not has_blank_name(plan) }

  // Plan limits all its other lists, so nothing that's read can be larger than the page can draw.
  claim if result is some(plan) {
    every link in plan.links { link.masts.size <= max_masts }
  }

  var plan = try json.try_decode<Plan>(text)
  plan.drop_repeated_masts()
  if has_blank_name(plan) { return none }
  if has_repeats(plan.routers.map(router => router.name)) { return none }
  if has_repeats(plan.masts.map(mast => mast.name)) { return none }
  plan
}

pub spec fn are_different(names: [Name]) -> Bool {
  every i, name in names {
    every j in 0..i { not is_same_name(names[j], name) }
  }
}

fn has_repeats(names: [Name]) -> Bool {
  claim result == not are_different(names)

  for i in 0..names.size {
    if is_repeat(names, i) { return true }
  }

  false
}

fn is_repeat(names: [Name], at: Size) -> Bool {
  names[..at].any(earlier => is_same_name(earlier, names[at]))
}

// A plan's parts as they're written, before its rules are checked.
data Draft {
  routers: List<Router>,
  masts: List<Mast>,
  links: List<Link>,
  demands: List<Demand>,
  outlook: Outlook = Outlook {},
} where routers.size <= max_routers and masts.size <= max_masts

Draft is Json

// Reads a plan whose names may repeat or be blank. X, X and X become X, X 1 and X 2, and a blank
// name becomes that of a new router or mast. It has to keep all the other rules.
pub fn read_mending_names(text: Str) -> Plan? {
  claim if result is some(plan) { not has_blank_name(plan) }

  var draft = try json.try_decode<Draft>(text)
  routers = mended(draft.routers.map(router => router.name), router_noun)
  masts = mended(draft.masts.map(mast => mast.name), mast_noun)
  for i, name in routers { draft.routers[i].name = name }
  for i, name in masts { draft.masts[i].name = name }
  read_plan(json.encode(draft))
}

fn mended(names: [Name], noun: Str) -> List<Name> {
  var settled: List<Name> = copy names
  for i, name in names {
    if is_blank(name) {
      settled[i] = unused_name(noun, settled)
    } else if is_repeat(names, i) {
      settled[i] = unused_name(name, settled)
    }
  }

  settled
}
