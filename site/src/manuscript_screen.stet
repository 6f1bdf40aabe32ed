// Where an editor works on one notice.
import calls
import router
import extra/sortable { Sortable }
import widgets/dialog
import ../../share/languages { Language }
import ../../share/ordering
import ../../src/desk { Outline }
import ../../src/revising { Manuscript, Original }
import ./desk_screens { StageBadges }
import ./layout { BackLink, Layout }
import ./paragraph_editor { ParagraphCard }
import ./times_form { TimesForm }
import ./worksheet_screen { TranslateLink }

view ManuscriptScreen(id: Text) at "/desk/{id}" in Layout {
  live outline = await Server.desk.outline(id)
  live manuscript = await Server.revising.manuscript(id)
  live reach = await Server.desk.reach(id)

  <title>"Edit: {@manuscript.heading.text}"</title>
  <BackLink href="/desk">"Editors' desk"</BackLink>
  <header>
    <hgroup>
      <h1>"Edit a notice"</h1>
      <p>"The original is in {@manuscript.language.label}."</p>
      <p class="reach">
        "{@reach.can_read_all.with_commas()} of {@reach.readers.with_commas()} readers can read all of it"
      </p>
    </hgroup>
    <TranslateLink id={id} original={@manuscript.language}/>
  </header>
  <div class="with-aside">
    <div class="stack">
      <ParagraphCard
        notice_id={id}
        language={@manuscript.language}
        paragraph={@manuscript.heading}
        name="the heading"
        is_heading={true}
      />
      <Body id={id} manuscript={@manuscript}/>
      <NewParagraphForm id={id} language={@manuscript.language}/>
    </div>
    <aside class="stack">
      <Publishing
        outline={@outline}
        is_urgent={@manuscript.is_urgent}
        is_open={@manuscript.is_open}
      />
      <TimesForm outline={@outline} times={@manuscript.times}/>
    </aside>
  </div>
}

view Body(id: Text, manuscript: Manuscript) {
  live moves =
    Server.revising.move.pending.map(call => (copy call.args.paragraph_id, copy call.args.before))
  live body = after_moves(manuscript.body, @moves)

  <Sortable
    class="manuscript"
    items={@body}
    id={paragraph => paragraph.id}
    name={paragraph => paragraph.text.first_chars(40)}
    label="Paragraphs"
    by_handle_only={true}
    on.move={Server.revising.move(id, value.id, value.before)}
  >
    view row(paragraph) {
      number = (@body.find_where(it => it.id == paragraph.id) else 0) + 1
      <ParagraphCard
        notice_id={id}
        language={manuscript.language}
        paragraph={paragraph}
        name="paragraph {number}"
      />
    }
  </Sortable>
}

// A paragraph stays where it was dropped while that's being saved.
fn after_moves(body: [Original], moves: [(Text, Text?)]) -> List<Original> {
  var ids = body.map(paragraph => copy paragraph.id)
  for (id, before) in moves {
    if ordering.moved(ids, id, before) is some(order) { ids = order }
  }

  ids.filter_map(id => body.first_where(paragraph => paragraph.id == id))
}

view NewParagraphForm(id: Text, language: Language) {
  <form
    key={id}
    on.submit={
      await Server.revising.add(id, form)
      form.reset()
    }
  >
    <div><label>"New paragraph" <textarea name="text" lang={language.tag}></textarea></label></div>
    <footer><button>"Add paragraph"</button></footer>
  </form>
}

view Publishing(outline: Outline, is_urgent: Bool, is_open: Bool) {
  live decision = calls.deciding_on(outline)
  live shown_urgent = Server.desk.set_urgent.pending_for(outline.id)?.is_urgent else is_urgent

  action delete() {
    skip if running

    detail = "Its translations and its history will go too, for good."
    if await dialog.confirm(
      "Delete this notice?",
      detail: detail,
      accept: "Delete it",
      is_destructive: true,
    ) {
      await Server.desk.delete(@decision.seen)
      router.replace("/desk")
    }
  }

  <div class="card stack publishing">
    <StageBadges stage={outline.stage} is_urgent={@shown_urgent} is_open={is_open}/>
    <label>
      <input
        type="checkbox"
        role="switch"
        checked={@shown_urgent}
        on.change={Server.desk.set_urgent(outline.id, checked)}
      />
      "Pin to the top as urgent"
    </label>
    if outline.stage is :published {
      <p class="muted">"Readers see each change as soon as you save it."</p>
      <a class="button" href="/notices/{outline.id}">"See it on the board"</a>
      <button on.click={await Server.desk.take_down(@decision.seen)}>"Take down"</button>
    } else {
      if is_open {
        <p class="muted">
          "Translators see each change as soon as you save it. Publishing sends it to readers."
        </p>
        <button on.click={await Server.desk.close(outline.id)}>"Close to translators"</button>
      } else {
        <p class="muted">
          "Only editors can see this. Publishing sends it to readers and translators."
        </p>
        <button on.click={await Server.desk.open(@decision.seen)}>"Open to translators"</button>
      }
      <button class="primary" on.click={await Server.desk.publish(@decision.seen)}>
        "Publish"
      </button>
      <button class="ghost" on.click={delete()}>"Delete"</button>
    }
  </div>
}
