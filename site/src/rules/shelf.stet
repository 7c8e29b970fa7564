// The plans that the planner has kept, under their names.
import json { Json }
import unicode
import ./plan { Plan }

pub const most_plans = 6
pub const longest_name = 24

pub data Kept { name: Text, plan: Plan }

pub Kept is Json

pub type Refusal = full | no_name | name_too_long | name_used

// Plans are in the order in which they were kept.
pub type Shelf { pub readonly plans: List<Kept> = [] }
  claim @plans.size <= 6
  claim every kept in @plans { is_a_name(kept.name) }
  claim every later in 0..@plans.size {
    every earlier in 0..later {
      not same_when_reading(@plans[earlier].name, @plans[later].name)
    }
  }

// The claims write out their limits, so that they check the constants too.
spec fn is_a_name(name: Str) -> Bool { not name.is_empty() and unicode.grapheme_count(name) <= 24 }

// The rule for keeping a plan. Names are the same if they have the same words, whatever their case,
// since a page shows any run of spaces as one.
fn same_when_keeping(a: Str, b: Str) -> Bool { words_of(a) == words_of(b) }

fn words_of(name: Str) -> List<Text> {
  unicode.words(unicode.name_key(name)).map(word => Text(word))
}

// The rule for reading a saved list, which ignores case but not spaces. Older versions of the page
// kept plans whose names differ only in their spaces, and none of those may be lost.
fn same_when_reading(a: Str, b: Str) -> Bool { unicode.name_key(a) == unicode.name_key(b) }

// Why no plan can be added under this trimmed name, if there's any reason.
fn Shelf.refusal(self, name: Str, are_same: fn(Str, Str) -> Bool) -> Refusal? {
  if @plans.size >= most_plans { return :full }
  if name.is_empty() { return :no_name }
  if @plans.any(kept => are_same(kept.name, name)) { return :name_used }
  if unicode.grapheme_count(name) > longest_name { return :name_too_long }
  none
}

// It leaves out any of these that don't fit after the ones before it.
pub fn Shelf.from_saved(plans: [Kept]) -> Shelf {
  claim if could_all_be_read(plans) { identical(result.plans, plans) }

  var shelf = Shelf {}
  for kept in plans {
    name = unicode.trim(kept.name)
    if shelf.refusal(name, same_when_reading) is none {
      shelf.plans.push(Kept { name, plan: kept.plan })
    }
  }

  shelf
}

spec fn could_all_be_read(plans: [Kept]) -> Bool {
  plans.size <= 6
    and every kept in plans {
      is_a_name(kept.name) and unicode.trim(kept.name) == kept.name
    }
    and every later in 0..plans.size {
      every earlier in 0..later {
        not same_when_reading(plans[earlier].name, plans[later].name)
      }
    }
}

pub fn Shelf.keep(edit self, typed: Str, plan: Plan) {
  spec trimmed = unicode.trim(typed)
  claim succeeds
    == (old @plans.size < 6
      and is_a_name(trimmed)
      and every kept in old @plans { not same_when_keeping(kept.name, trimmed) })
  claim if fails {
    identical(self, old self)
  } else {
    @plans == old @plans + [Kept { name: trimmed, plan }]
  }

  name = unicode.trim(typed)
  if @refusal(name, same_when_keeping) is some(refusal) { fail refusal }
  @plans.push(Kept { name, plan })
}

pub fn Shelf.delete(edit self, unwanted: Kept) {
  claim @plans == (old @plans).filter(kept => kept != unwanted)

  @plans.retain(kept => kept != unwanted)
}

// Each plan is saved on a line of its own, so that no damage to one can make another unreadable.
pub fn to_text(plans: List<Kept>) -> Text { plans.map(kept => json.encode(kept)).join("\n") }

pub fn from_text(text: Str) -> List<Kept>? {
  readable = text.split('\n').list().filter_map(line => json.try_decode<Kept>(line))
  Shelf.from_saved(readable).plans
}
