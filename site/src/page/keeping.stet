// The kept plans, which every tab shares.
import storage
import ../rules/shelf { Kept, Refusal, Shelf }
import ./planner
import ./trials

live saved = storage.slot(
  "kept",
  List<Kept>(),
  from_text: shelf.from_text,
  to_text: shelf.to_text,
  on.outside_change: trials.forget_deleted_entry(),
)

pub live plans = @saved.value

// Keeps the plan in force, or says why it can't.
pub fn keep(name: Str) -> Refusal? {
  plan = planner.plan
  @saved.change((edit all) => {
    var changed = Shelf.from_saved(all)
    changed.keep(name, plan)
    all = changed.plans
  }) catch refusal {
    return refusal
  }

  none
}

pub fn delete(unwanted: Kept) {
  @saved.change((edit all) => {
    var changed = Shelf.from_saved(all)
    changed.delete(unwanted)
    all = changed.plans
  })

  trials.forget_deleted_entry()
}
