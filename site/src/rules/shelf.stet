// The plans that the planner has kept, under their names.
import json { Json }
import unicode
import ./plan { Plan }

pub const most_plans = 6
pub const longest_name = 24

pub data Kept { name: Text, plan: Plan }

pub Kept is Json

pub type Refusal = full | no_name | name_too_long | name_used

// Plans are in the order in which they were kept.
pub type Shelf { pub readonly plans: List<Kept> = [] }
  claim @plans.size <= 6
  claim every kept in @plans { is_a_name(kept.name) }
  claim every later in 0..@plans.size {
    every earlier in 0..later { not are_alike(@plans[earlier].name, @plans[later].name) }
  }

fn is_a_name(name: Str) -> Bool { not name.is_empty() and unicode.grapheme_count(name) <= 24 }

// Names that differ only in case count as the same.
fn are_alike(a: Str, b: Str) -> Bool { unicode.name_key(a) == unicode.name_key(b) }

// A page shows any run of spaces as one, so a name is known by its words.
fn words_of(name: Str) -> List<Text> {
  unicode.words(unicode.name_key(name)).map(word => Text(word))
}

// It leaves out any of these that don't fit after the ones before it. Names that differ only in
// their spaces stay, since older versions of the page kept them.
pub fn Shelf.new(plans: [Kept]) -> Shelf {
  claim if could_all_be_kept(plans) { identical(result.plans, plans) }

  var shelf = Shelf {}
  for kept in plans {
    name = unicode.trim(kept.name)
    is_used = shelf.plans.any(other => are_alike(other.name, name))
    if shelf.plans.size < most_plans and is_a_name(name) and not is_used {
      shelf.plans.push(Kept { name, plan: kept.plan })
    }
  }

  shelf
}

spec fn could_all_be_kept(plans: [Kept]) -> Bool {
  plans.size <= 6
    and every kept in plans {
      is_a_name(kept.name) and unicode.trim(kept.name) == kept.name
    }
    and every later in 0..plans.size {
      every earlier in 0..later { not are_alike(plans[earlier].name, plans[later].name) }
    }
}

pub fn Shelf.keep(edit self, typed: Str, plan: Plan) {
  spec trimmed = unicode.trim(typed)
  claim succeeds
    == (old @plans.size < 6
      and is_a_name(trimmed)
      and every kept in old @plans { words_of(kept.name) != words_of(trimmed) })
  claim if fails {
    identical(self, old self)
  } else {
    @plans == old @plans + [Kept { name: trimmed, plan }]
  }

  name = unicode.trim(typed)
  if @plans.size >= most_plans { fail Refusal.full }
  if name.is_empty() { fail Refusal.no_name }
  if @plans.any(kept => words_of(kept.name) == words_of(name)) { fail Refusal.name_used }
  if unicode.grapheme_count(name) > longest_name { fail Refusal.name_too_long }

  @plans.push(Kept { name, plan })
}

pub fn Shelf.delete(edit self, unwanted: Kept) {
  claim @plans == (old @plans).filter(kept => kept != unwanted)

  @plans.retain(kept => kept != unwanted)
}

// Each plan is saved on a line of its own, so that no damage to one can make another unreadable.
pub fn to_text(plans: List<Kept>) -> Text { plans.map(kept => json.encode(kept)).join("\n") }

pub fn from_text(text: Str) -> List<Kept>? {
  Shelf(text.split('\n').list().filter_map(line => json.try_decode<Kept>(line))).plans
}
