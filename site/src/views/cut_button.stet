// The button that makes a safe cut, a topic cut or a plan.
import icons { Icon }
import ../rules/agenda { Cut }
import ../spotlight
import ../workshop

pub view CutButton(cut: Cut, label: Str) {
  <button class="small" aria-label={label} on.click={make_cut(cut)}>
    <Icon name={icons.scissors}/>
    "Cut"
  </button>
}

fn make_cut(cut: Cut) {
  workshop.change(it => it.leave_out(cut.ids()))
  spotlight.point_at(none)
}
