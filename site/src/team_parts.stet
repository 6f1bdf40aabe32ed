// The parts that the editors' and the translators' screens share.
import icons { Icon }
import extra/diff_view
import extra/prose_diff
import ../../share/south_african_time { from_moment, in_words, Times }
import ../../src/revising { Status }

pub table status_label(status: Status) -> Str {
  :original  => "Original"
  :current   => "Current"
  :outdated  => "Outdated"
  :withdrawn => "Withdrawn"
  :missing   => "Not started"
}

pub view StatusBadge(status: Status, label: Str? = none) {
  <span
    class="badge"
    class.success={status is :current}
    class.warning={status is :outdated}
    class.danger={status is :withdrawn}
  >
    match status {
      :current => <Icon name={icons.check}/>
      :outdated => <Icon name={icons.clock}/>
      :withdrawn => <Icon name={icons.ban}/>
      :original | :missing => {}
    }
    {label else status_label(status)}
  </span>
}

pub view SavedTimes(times: Times) {
  <span class="saved-times">
    if times.goes_up is some(up) { <span>"Goes up on {in_words(up)}"</span> }
    if times.comes_down is some(down) { <span>"Comes down on {in_words(down)}"</span> }
    if times.goes_up is none and times.comes_down is none { <span class="muted">"None set"</span> }
  </span>
}

pub view NotUpYet(goes_up_at: Moment?) {
  <small class="not-up">
    <strong>"Not up yet"</strong>
    if goes_up_at is some(up) {
      " · Goes up on {in_words(from_moment(up))}, South African time"
    }
  </small>
}

pub view Changes(before: Str, after: Str) {
  <diff_view.Prose
    class="changes"
    before={prose_diff.from_text(before)}
    after={prose_diff.from_text(after)}
    whole_text={true}
  />
}
