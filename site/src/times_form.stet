// Where an editor says when a notice goes up and comes down.
import calls { Seen }
import editing { Draft }
import icons { Icon }
import ../../share/south_african_time { ClockTime, Times }
import ../../src/desk { Outline }
import ../../src/scheduling
import ./team_parts { SavedTimes }

pub view TimesForm(outline: Outline, times: Times) {
  live decision = calls.deciding_on(outline)
  live is_up = outline.stage is :published
  var draft = Draft.of(times)

  // Only a new time to go up sends readers a text, so only that depends on having read the latest.
  live seen = if @draft.goes_up.value() is some(typed) and typed != times.goes_up {
    @decision.seen
  } else {
    // allow(unchecked-edit): The server only reads this one's id.
    Seen.of(outline)
  }

  // Otherwise a time that was typed and not saved would be sent from a field that has gone.
  task forget_going_up {
    restart on @is_up
    if @is_up { @draft.goes_up.set(none) }
  }

  <form
    class="card times"
    edits={edit @draft}
    key={outline.id}
    on.submit={await Server.scheduling.set_times(@seen, form)}
  >
    <hgroup><h2>"Times"</h2><p>"In South African time."</p></hgroup>
    <SavedTimes times={times}/>
    if not @is_up {
      <TimeField label="Time to go up" name="goes_up" time={edit @draft.goes_up}/>
    }
    <TimeField label="Time to come down" name="comes_down" time={edit @draft.comes_down}/>
    <footer><button>"Save times"</button></footer>
  </form>
}

view TimeField(label: Str, edit time: Draft<ClockTime?>, ...input) {
  // A field that's half typed already has no value, so only drawing it afresh empties it.
  var clearings = 0

  <div class="time-field">
    <label>{label} <input key={@clearings} type="datetime-local" value={edit @time} .../></label>
    <button
      type="button"
      class="ghost icon"
      aria-label="Clear the {label.lower_ascii()}"
      data-tip="Clear"
      on.click={
        @time.set(none)
        @clearings += 1
      }
    >
      <Icon name={icons.x}/>
    </button>
  </div>
}
