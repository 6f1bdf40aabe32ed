// Where an editor works on one notice.
import calls
import router
import widgets/dialog
import ../../src/desk { Outline }
import ../../src/revising
import ./desk_screens { StageBadges }
import ./layout { BackLink, Layout }

view ManuscriptScreen(id: Text) at "/desk/{id}" in Layout {
  live outline = await Server.desk.outline(id)
  live manuscript = await Server.revising.manuscript(id)

  <title>"Edit: {@manuscript.heading.text}"</title>
  <BackLink href="/desk">"Editors' desk"</BackLink>
  <hgroup><h1>"Edit a notice"</h1><p>"The original is in {@manuscript.language.label}."</p></hgroup>
  <div class="with-aside">
    <div class="stack">
      for at, text in @outline.texts key at { <p class="card words">{text}</p> }
    </div>
    <Publishing outline={@outline} is_urgent={@manuscript.is_urgent}/>
  </div>
}

view Publishing(outline: Outline, is_urgent: Bool) {
  live decision = calls.deciding_on(outline)
  live shown_urgent = Server.desk.set_urgent.pending_for(outline.id)?.is_urgent else is_urgent

  action delete() {
    skip if running

    detail = "Its translations and its history will go too, for good."
    if await dialog.confirm(
      "Delete this notice?",
      detail: detail,
      accept: "Delete it",
      is_destructive: true,
    ) {
      await Server.desk.delete(@decision.seen)
      router.replace("/desk")
    }
  }

  <aside class="card stack">
    <StageBadges stage={outline.stage} is_urgent={@shown_urgent}/>
    <label>
      <input
        type="checkbox"
        role="switch"
        checked={@shown_urgent}
        on.change={Server.desk.set_urgent(outline.id, checked)}
      />
      "Pin to the top as urgent"
    </label>
    if outline.stage is :published {
      <p class="muted">"Readers see each change as soon as you save it."</p>
      <a class="button" href="/notices/{outline.id}">"See it on the board"</a>
      <button on.click={await Server.desk.take_down(@decision.seen)}>"Take down"</button>
    } else {
      <p class="muted">
        "Only editors can see this. Publishing sends it to readers and translators."
      </p>
      <button class="primary" on.click={await Server.desk.publish(@decision.seen)}>
        "Publish"
      </button>
      <button class="ghost" on.click={delete()}>"Delete"</button>
    }
  </aside>
}
