// The plans that the planner has kept, under their names.
import json { Json }
import unicode
import ./plan { Plan }

pub const most_plans = 6
pub const longest_name = 24

pub data Kept { name: Text, plan: Plan }

pub type Refusal = full | no_name | name_too_long | name_used

// Plans are in the order in which they were kept.
pub type Shelf { pub readonly plans: List<Kept> = [] }

Kept is Json
pub Shelf is Json

pub fn Shelf.new() -> Shelf { Shelf {} }

// Names that differ only in case count as the same.
pub fn Shelf.keep(edit self, typed: Str, plan: Plan) {
  name = unicode.trim(typed)
  if @plans.size >= most_plans { fail Refusal.full }
  if name.is_empty() { fail Refusal.no_name }
  if unicode.grapheme_count(name) > longest_name { fail Refusal.name_too_long }
  if @plans.any(kept => unicode.name_key(kept.name) == unicode.name_key(name)) {
    fail Refusal.name_used
  }

  @plans.push(Kept { name, plan })
}

pub fn Shelf.delete(edit self, unwanted: Kept) { @plans.retain(kept => kept != unwanted) }

// Each plan is saved on a line of its own, so that no damage to one can make another unreadable.
pub fn to_text(shelf: Shelf) -> Text { shelf.plans.map(kept => json.encode(kept)).join("\n") }

// A line is left out unless it has a plan that could be kept now.
pub fn from_text(text: Str) -> Shelf? {
  var shelf = Shelf()
  for line in text.split('\n') {
    kept = json.try_decode<Kept>(line) else continue
    shelf.keep(kept.name, kept.plan) catch _ { continue }
  }

  shelf
}
