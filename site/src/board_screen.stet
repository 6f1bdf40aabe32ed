// The first screen, which anyone may read.
import calls
import ../../src/board { Preview }
import ../../src/readers
import ./language_picker { LanguagePanel, my_languages }
import ./layout { Layout }
import ./passages { Beads, CallableText, Dateline }

view BoardScreen() at "/" in Layout {
  live saved_ranking = await Server.readers.my_ranking()
  live mine = my_languages(@saved_ranking)
  live latest = Server.board.previews(@mine.ranking)
  live previews = calls.keep_previous(@latest)

  <hgroup class="welcome">
    <h1>"Helpline notices"</h1>
    <p>"Each paragraph comes in your best language that has an up-to-date version."</p>
  </hgroup>
  <div class="with-aside">
    <LanguagePanel mine={@mine}/>
    <div class="stack">
      if @latest.failure is some(error) {
        <p class="alert danger">{error.message}</p>
      } else if @previews.value is some(notices) {
        for preview in notices key preview.opening.id { <NoticeCard preview={preview}/> }
        if notices.is_empty() {
          <p class="empty">"There are no notices on the board right now."</p>
        }
      } else {
        <div class="skeleton notice-placeholder"></div>
      }
    </div>
  </div>
}

view NoticeCard(preview: Preview) {
  live notice = preview.opening

  <article class="card notice-card" class.urgent={@notice.is_urgent}>
    <h2 lang={@notice.heading.language.tag}>
      <a href="/notices/{@notice.id}">{@notice.heading.text}</a>
    </h2>
    for passage in @notice.body {
      <p class="opening" lang={passage.language.tag}><CallableText text={passage.text}/></p>
    }
    <footer>
      <Beads languages={preview.languages}/>
      <Dateline notice={@notice}/>
    </footer>
  </article>
}
