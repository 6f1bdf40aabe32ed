// One notice, paragraph by paragraph in the reader's languages.
import calls
import icons { Icon }
import ../../share/languages { Language }
import ../../src/account
import ../../src/board { Assembled, Passage }
import ../../src/readers
import ./language_picker { LanguagePanel, my_languages }
import ./layout { BackLink, Layout }
import ./passages { CallableText, Dateline, LanguageTag }
import ./worksheet_screen { TranslateLink }

view NoticeScreen(id: Text) at "/notices/{id}" in Layout {
  live viewer = await Server.account.viewer()
  live allowed = @viewer?.allowed else []
  live saved_ranking = await Server.readers.my_ranking()
  live mine = my_languages(@saved_ranking)
  live latest = Server.board.notice(id, @mine.ranking)
  live assembled = calls.keep_previous(@latest)

  <div class="row notice-links">
    <BackLink href="/">"All notices"</BackLink>
    <div class="chips end">
      if @allowed.has(:translate) and @assembled.value is some(notice) {
        <TranslateLink id={id} original={notice.language}/>
      }
      if @allowed.has(:write_notices) { <a class="button" href="/desk/{id}">"Edit"</a> }
    </div>
  </div>
  <div class="with-aside">
    <LanguagePanel mine={@mine}/>
    if @latest.failure is some(error) {
      <p class="empty">{error.message}</p>
    } else if @assembled.value is some(notice) {
      <NoticeSheet notice={notice}/>
    } else {
      <div class="skeleton notice-placeholder"></div>
    }
  </div>
}

view NoticeSheet(notice: Assembled) {
  var shows_original = false
  live compared_with = if @shows_original { some(notice.language) } else { none }
  live has_translations =
    notice.heading.original is not none or notice.body.any(it => it.original is not none)

  <title>{notice.heading.text}</title>
  <article class="card notice" class.urgent={notice.is_urgent}>
    <Dateline notice={notice}/>
    <PassageBlock passage={notice.heading} compared_with={@compared_with}>
      <h1 class="words" lang={notice.heading.language.tag}>
        <CallableText text={notice.heading.text}/>
      </h1>
    </PassageBlock>
    for passage in notice.body {
      <PassageBlock passage={passage} compared_with={@compared_with}>
        <p class="words" lang={passage.language.tag}><CallableText text={passage.text}/></p>
      </PassageBlock>
    }
    if @has_translations {
      <label>
        <input type="checkbox" role="switch" checked={edit @shows_original}/>
        "Show the {notice.language.label} original too"
      </label>
    }
  </article>
}

// `compared_with` is the original's language, if the reader has asked to see that as well.
view PassageBlock(passage: Passage, compared_with: Language?, children: view()) {
  <div class="passage in-{passage.language.name}">
    children()
    if compared_with is some(language) and passage.original is some(text) {
      <p class="original" lang={language.tag}><CallableText text={text}/></p>
    }
    <p class="caption">
      <LanguageTag language={passage.language}/>
      if passage.original is none { <span>"Original"</span> }
      if passage.held_back is some(language) {
        <span class="held-back warning">
          <Icon name={icons.clock}/>"The {language.label} is waiting to be updated."
        </span>
      }
    </p>
  </div>
}
