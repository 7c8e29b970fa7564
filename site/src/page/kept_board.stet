// The kept plans, and a form to keep another.
import icons { Icon }
import widgets/dialog
import ../rules/shelf { Kept, Refusal, longest_name, most_plans }
import ./keeping
import ./planner
import ./shares { Shares }

pub view KeptBoard() {
  var name = ""
  var refusal: Refusal? = none

  fn keep() {
    @refusal = keeping.keep(@name)
    if @refusal is none { @name = "" }
  }

  action delete(kept: Kept) {
    skip if running

    question = "Delete “{kept.name}”?"
    if await dialog.confirm(
      question,
      detail: "Undo won't bring it back.",
      accept: "Delete",
      is_destructive: true,
    ) {
      keeping.delete(kept)
      @refusal = none
      Window.focus("board-title")
    }
  }

  <div class="lead">
    <h2 id="board-title" tabindex="-1">"Kept plans"</h2>
    <form on.submit={keep()}>
      <input
        aria-label="Name"
        placeholder="A name for this plan"
        autocomplete="off"
        aria-invalid={@refusal is not none}
        value={edit @name}
        on.input={@refusal = none}
      />
      <button class="primary">"Keep"</button>
    </form>
    if @refusal is some(reason) {
      <p class="crowded" role="alert">{explain(reason)}</p>
    } else {
      <p>"{keeping.plans.size} of {most_plans} kept, in this browser."</p>
    }
  </div>
  if keeping.plans.is_empty() {
    <p class="none">"Keep the plan in force, to come back to it or to try another against it."</p>
  } else {
    <ul class="kept">
      for kept in keeping.plans key kept.name { <Card kept={kept} on.delete={delete(kept)}/> }
    </ul>
  }
}

fn explain(refusal: Refusal) -> Text {
  match refusal {
    :full => "You can keep only {most_plans} plans. Delete one first."
    :no_name => "Give the plan a name."
    :name_too_long => "A name can have at most {longest_name} characters."
    :name_used => "A kept plan already has that name."
  }
}

view Card(kept: Kept, on.delete) {
  is_in_force = kept.plan == planner.plan

  <li class.in-force={is_in_force}>
    <b class="title">{kept.name}</b>
    <button class="ghost icon small" aria-label="Delete {kept.name}" on.click={on.delete()}>
      <Icon name={icons.trash_2}/>
    </button>
    <Shares plan={kept.plan}/>
    <button
      class="link"
      aria-label={if is_in_force { "{kept.name} is in force" } else { "Put in force: {kept.name}" }}
      on.click={planner.restore(kept)}
    >
      if is_in_force { "In force" } else { "Put in force" }
    </button>
  </li>
}
