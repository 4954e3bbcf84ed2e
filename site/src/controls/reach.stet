// The two ways to reach into history, and the caption that says what the latest change cost.
import icons { Icon }
import ../rules/captions
import ../visit

pub view Reach() {
  <div class="acts">
    <button class="drought" disabled={visit.cave.has_met()} on.click={visit.reach_in(:drought)}>
      <Icon name={icons.sun}/>
      if visit.cave.is_dry() { "Prolong the drought" } else { "Start a drought" }
    </button>
    <button class="cup" disabled={visit.cave.has_met()} on.click={visit.reach_in(:cup)}>
      <Icon name={icons.coffee}/>
      "Borrow a cupful"
    </button>
  </div>
  <p class="caption">
    <span role="status">
      if visit.cave.has_met() {
        "That was the last drop. From now on, the water runs down one stone."
      } else if visit.latest is some(adjustment) {
        {captions.caption(adjustment, visit.history)}
      } else if visit.has_lost_history {
        "Your saved changes couldn't be read, so the cave starts afresh."
      } else {
        <i>"Reach into any century, and see how much longer they must wait."</i>
      }
    </span>
    if not visit.cave.has_met() and visit.latest is not none {
      " "
      <button class="link" on.click={visit.take_latest_back()}>"Take it back"</button>
    }
  </p>
}
