// A plan at a glance: each line's buses, on its color.
import ../map/paints
import ../rules/plan { Plan }

pub view Shares(plan: Plan) {
  <span
    class="shares"
    role="img"
    aria-label={plan.colors().map(color => "{color.title()} {plan.buses(color)}").join(", ")}
  >
    for color in plan.colors() {
      <b style.--line={paints.css(color)}>{plan.buses(color)}</b>
    }
  </span>
}
