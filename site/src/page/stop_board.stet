// The choice that a rider faces at one stop. Each line's bar is its time from boarding, and its
// tick is the expected result of waiting for the better ones. A bar that passes its tick is out.
import ../map/paints
import ../rules/choice { Choice, Offer }
import ../rules/city { Stop }
import ../rules/guide { Advice }
import ../rules/plan { Color }
import ../rules/services
import ./figures { minutes }
import ./focus
import ./planner
import ./stop_picker { StopPicker }
import ./world

pub view StopBoard(at: Stop, to: Stop) {
  advice = planner.guide.advice(at, to)
  ranks = ranks_to_show(advice.choice)
  longest = max(ranks.map(rank => advice.choice.offers[rank].onward).max() else 0, advice.seconds)

  <div class="lead">
    <h2>{at.title}</h2>
    if world.latest?.queue(at) is some(queue) {
      <p class="queue">
        "{queue.waiting} waiting, " <span class="crowded">"{queue.left_behind} left behind"</span>
      </p>
    }
    <label>
      "To"
      <StopPicker
        label="Going to"
        except={[at]}
        chosen={to}
        on.pick={focus.select(:stop(at, value))}
      />
    </label>
    <p class="verdict">{verdict(advice)}</p>
  </div>
  <div class="offers">
    if ranks.is_empty() {
      <p>"No line calls here."</p>
    } else {
      <small class="key">"Bar: time from boarding. Tick: by waiting for the better lines."</small>
    }
    <ul>
      for rank in ranks {
        <OfferRow advice={advice} rank={rank} scale={100.0 / F64(longest + 480)}/>
      }
    </ul>
  </div>
}

fn verdict(advice: Advice) -> Text {
  total = minutes(F64(advice.seconds))
  if advice.walk_to is some(next) { return "Walk to {next.title}, and expect {total} in all." }
  colors = advice.choice.set().map(offer => offer.service.color)
  if colors.size == 1 {
    return "Wait for {colors[0].title()}, and expect {total} in all."
  }

  "Take {any_of(colors)}, whichever comes first. Expect {total} in all."
}

// A color is in a set twice if both directions of its line are worth boarding.
fn any_of(colors: [Color]) -> Text {
  var names = List<Text>()
  for color in Set.of(colors) {
    is_either_way = colors.count(other => other == color) == 2
    names.push(color.title() + (if is_either_way { " (either way)" } else { "" }))
  }

  last = names.pop() else panic("a rider who doesn't walk has a line to take")
  if names.is_empty() { last } else { "{names.join(", ")} or {last}" }
}

// A line's worse direction is only of interest if it's in the set.
fn ranks_to_show(choice: Choice) -> List<Int> {
  List
    .filled_by(choice.offers.size, rank => rank)
    .filter(
      rank => rank < choice.taken
        or not choice.offers[..rank].any(
          better => better.service.color == choice.offers[rank].service.color
        )
    )
}

// `scale` is the percentage of the row's width for each second.
view OfferRow(advice: Advice, rank: Int, scale: F64) {
  offer = advice.choice.offers.get(rank) else return
  line = planner.plan.lines.get(offer.service.color) else return
  is_taken = advice.boards(offer.service)
  by_waiting = advice.choice.better_than(rank).expected()

  <li style.--line={paints.css(offer.service.color)} class.passed={not is_taken}>
    <span class="service">
      <b>{offer.service.color.title()}</b>
      <small>" to {offer.service.calls(planner.plan).last()?.title else ""}"</small>
    </span>
    <small class="headway">"every {minutes(F64(services.headway_seconds(line)))}"</small>
    <span class="onward">{minutes(F64(offer.onward))}</span>
    <span class="bar">
      <span style.width="{F64(offer.onward) * scale}%"></span>
      if by_waiting is some(seconds) {
        <i
          style.left="{min(F64(seconds) * scale, 100.0)}%"
          data-tip="Waiting for the better lines: {minutes(F64(seconds))}"
        ></i>
      }
    </span>
    <small class="tick">
      if by_waiting is some(seconds) { "tick {minutes(F64(seconds))}" }
    </small>
    <span class="share">{outcome(advice, offer)}</span>
  </li>
}

fn outcome(advice: Advice, offer: Offer) -> Text {
  if advice.walk_to is not none { return "they walk" }
  if not advice.boards(offer.service) { return "let it pass" }
  "{(F64(offer.frequency) * 100.0 / F64(advice.choice.frequency())).to_fixed(0)}% board"
}
