// The editors' list of notices, and the form that starts a new one.
import icons { Icon }
import router
import extra/data_table
import ../../share/languages { Language }
import ../../src/desk { Stage, Summary }
import ./layout { BackLink, Field, Layout }
import ./team_parts { SavedTimes }

view DeskScreen() at "/desk" in Layout {
  live notices = await Server.desk.list()
  live columns = [
    data_table.column("title", "Notice", cell_class: "wrap"),
    data_table.column("stage", "Status", options: stage_options()),
    data_table.column("times", "Times (South African)", has_data: false),
    data_table.column("coverage", "Complete in", has_data: false),
    data_table.column("held_back", "Held back"),
  ]
  live table = data_table.table(@notices, notice => notice.id, @columns)

  <title>"Editors' desk"</title>
  <header>
    <hgroup>
      <h1>"Editors' desk"</h1><p>"Every notice, and how far its translations have come."</p>
    </hgroup>
    <a class="button primary" href="/desk/new"><Icon name={icons.plus}/>"New notice"</a>
  </header>
  <data_table.Toolbar table={@table}/>
  <data_table.Table table={@table} label="Notices" empty="Nobody has written a notice yet.">
    view cell(notice, field) {
      match field {
        "title" => <a class="row-link" href="/desk/{notice.id}" lang={notice.language.tag}>
          {notice.title}
        </a>
        "stage" => <StageBadges
          stage={notice.stage}
          is_urgent={notice.is_urgent}
          is_open={notice.is_open}
        />
        "times" => <SavedTimes times={notice.times}/>
        "coverage" => <Coverage notice={notice}/>
        else => <span class="held-back-count" class.warning={notice.held_back > 0}>
          "{notice.held_back}"
        </span>
      }
    }
  </data_table.Table>
  <data_table.Footer table={@table}/>
}

table stage_label(stage: Stage) -> Str {
  :draft      => "Draft"
  :published  => "Published"
  :taken_down => "Taken down"
}

fn stage_options() -> List<data_table.FilterOption> {
  Stage.all.map(stage => data_table.FilterOption { value: stage.name, label: stage_label(stage) })
}

pub view StageBadges(stage: Stage, is_urgent: Bool, is_open: Bool) {
  <span class="chips">
    <span class="badge" class.success={stage is :published}>{stage_label(stage)}</span>
    if is_open {
      <span class="badge primary">"Open to translators"</span>
    } else if stage is not :published {
      <span class="badge">"Closed"</span>
    }
    if is_urgent { <span class="badge danger">"Urgent"</span> }
  </span>
}

view Coverage(notice: Summary) {
  <span class="chips coverage" data-tip={notice.complete_in.map(it => it.label).join(", ")}>
    <span class="beads" aria-hidden="true">
      for language in Language.all key language {
        <i class="in-{language.name}" class.hollow={not notice.complete_in.has(language)}></i>
      }
    </span>
    "{notice.complete_in.size} of {Language.all.size}"
  </span>
}

view NewNoticeScreen() at "/desk/new" in Layout {
  live usual_language = await Server.desk.usual_language()

  <title>"New notice"</title>
  <BackLink href="/desk">"Editors' desk"</BackLink>
  <hgroup><h1>"New notice"</h1><p>"It starts as a draft, which only editors can see."</p></hgroup>

  // allow(unchecked-edit): The language is only a suggestion, and this form replaces nothing.
  <form
    class="card new-notice"
    key={1}
    on.submit={
      id = await Server.desk.create(form)
      router.push("/desk/{id}")
    }
  >
    <label>
      "The language that you're writing in"
      <select name="language" value={@usual_language.name}>
        for language in Language.all key language {
          <option value={language.name}>{language.label}</option>
        }
      </select>
    </label>
    <Field label="Heading" name="heading" required autocomplete="off"/>
    <div><label>"Text" <textarea name="body"></textarea></label></div>
    <small class="muted">
      "Each line becomes a paragraph, and is translated by itself. So keep each one short, and able to stand alone."
    </small>
    <footer><button class="primary">"Save draft"</button></footer>
  </form>
}
