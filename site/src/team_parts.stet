// The parts that the editors' and the translators' screens share.
import icons { Icon }
import extra/diff_view
import extra/prose_diff
import ../../src/revising { Status }

pub table status_label(status: Status) -> Str {
  :original  => "Original"
  :current   => "Current"
  :outdated  => "Outdated"
  :withdrawn => "Withdrawn"
  :missing   => "Not started"
}

pub view StatusBadge(status: Status, label: Str? = none) {
  <span
    class="badge"
    class.success={status is :current}
    class.warning={status is :outdated}
    class.danger={status is :withdrawn}
  >
    match status {
      :current => <Icon name={icons.check}/>
      :outdated => <Icon name={icons.clock}/>
      :withdrawn => <Icon name={icons.ban}/>
      :original | :missing => {}
    }
    {label else status_label(status)}
  </span>
}

pub view Changes(before: Str, after: Str) {
  <diff_view.Prose
    class="changes"
    before={prose_diff.from_text(before)}
    after={prose_diff.from_text(after)}
    whole_text={true}
  />
}
