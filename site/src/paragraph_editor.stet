// One paragraph of an original, and the form that revises it.
import calls
import editing { Draft }
import icons { Icon }
import widgets/dialog
import ../../share/languages { Language }
import ../../share/phones
import ../../src/revising { Original }
import ./history_dialog { HistoryButton }
import ./team_parts { Changes, StatusBadge }

pub view ParagraphCard(
  notice_id: Text,
  language: Language,
  paragraph: Original,
  name: Str,
  is_heading: Bool = false,
) {
  live decision = calls.deciding_on(paragraph)
  var is_revising = false

  action remove() {
    skip if running

    detail = "Its translations and its history will go too, for good."
    if await dialog.confirm(
      "Remove {name}?",
      detail: detail,
      accept: "Remove it",
      is_destructive: true,
    ) {
      await Server.revising.remove(notice_id, @decision.seen)
    }
  }

  <div class="card stack paragraph" class.heading={is_heading} tabindex="-1">
    if @is_revising {
      <RevisionForm
        key={paragraph.id}
        notice_id={notice_id}
        language={language}
        paragraph={paragraph}
        on.close={@is_revising = false}
      />
    } else {
      <p class="words" lang={language.tag}>{paragraph.text}</p>
      <div class="row">
        <Statuses paragraph={paragraph}/>
        <div class="chips end">
          <button class="small" aria-label="Revise {name}" on.click={@is_revising = true}>
            "Revise"
          </button>
          <HistoryButton id={notice_id} paragraph_id={paragraph.id} name={name}/>
          if not is_heading {
            <button
              class="ghost icon small"
              aria-label="Remove {name}"
              data-tip="Remove"
              on.click={remove()}
            >
              <Icon name={icons.trash}/>
            </button>
          }
        </div>
      </div>
    }
  </div>
}

view Statuses(paragraph: Original) {
  <div class="chips statuses">
    for (language, status) in paragraph.statuses key language {
      label: Text = if status is :current {
        language.label
      } else {
        "{language.label} {status.name}"
      }
      <StatusBadge status={status} label={label}/>
    }
    if paragraph.statuses.is_empty() { <small class="muted">"No translations yet"</small> }
  </div>
}

view RevisionForm(notice_id: Text, language: Language, paragraph: Original, on.close) {
  var draft = Draft.of(paragraph.text)
  live numbers = phones.find(@draft.text())

  <form
    edits={edit @draft}
    key={paragraph.id}
    on.submit={
      await Server.revising.revise(notice_id, paragraph.id, form)
      on.close()
    }
  >
    <div>
      <textarea
        aria-label="Revised text"
        lang={language.tag}
        value={edit @draft}
        autofocus
      ></textarea>
    </div>
    <small class="muted">
      if @numbers.is_empty() {
        "No phone numbers found."
      } else {
        "Translations must keep: {phones.listed(@numbers)}"
      }
    </small>
    if @draft.text() != paragraph.text { <Changes before={paragraph.text} after={@draft.text()}/> }

    // The answer compares two texts, so it's asked again if another editor changes the saved one.
    <MeaningQuestion
      key={paragraph.revision}
      current={paragraph.statuses.count(it => it.1 is :current)}
    />
    <footer>
      <button class="primary">"Save revision"</button>
      <button type="button" on.click={on.close()}>"Cancel"</button>
    </footer>
  </form>
}

view MeaningQuestion(current: Int) {
  live translations = current.with_noun("translation", "translations")

  <fieldset name="change" class="meaning-question">
    <legend>"Does this change the meaning?"</legend>
    <label>
      <input type="radio" name="change" value="wording" aria-label="No, only the wording" required/>
      <span>
        <strong>"No, only the wording"</strong><small>"Keeps {@translations} on the board."</small>
      </span>
    </label>
    <label>
      <input type="radio" name="change" value="meaning" aria-label="Yes, the meaning" required/>
      <span>
        <strong>"Yes, the meaning"</strong>
        <small>"Holds back {@translations}, and any being written."</small>
      </span>
    </label>
  </fieldset>
}
