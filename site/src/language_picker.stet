// Where a reader ranks the languages that they understand.
import icons { Icon }
import storage
import extra/sortable { Sortable }
import ../../share/languages { Language, Ranking }
import ../../src/readers
import ./passages { LanguageTag }

live on_device = storage.slot("ranking", List<Language>(), area: :device)

// A visitor's ranking, which goes onto their account if they join.
pub live device_ranking: Ranking = Ranking.of(@on_device.value) else []

// The ranking of whoever is reading. `on_account` is none for a visitor.
pub helper my_languages(on_account: Ranking?) {
  pub live is_visitor = on_account is none

  // A change shows while it's being saved, so that the next one builds on it.
  pub live ranking: Ranking =
    Server.readers.rank.pending.last()?.args.ranking else on_account else @device_ranking

  pub fn set(take languages: List<Language>) {
    chosen = Ranking.of(languages) else return
    if @is_visitor { @on_device.set(chosen) } else { Server.readers.rank(chosen) }
  }
}

// On a phone this folds away once it has been filled in, so that the notices come first.
pub view LanguagePanel(mine: my_languages) {
  var is_open = mine.ranking.is_empty()

  <aside class="card language-panel" class.folded={not @is_open}>
    <header class="row">
      <h2>"Your languages"</h2>
      <button class="small end unfold" aria-expanded={@is_open} on.click={@is_open = not @is_open}>
        if @is_open { "Done" } else { "Change" }
      </button>
    </header>
    <p class="chips summary">
      for language in mine.ranking key language { <LanguageTag language={language}/> }
    </p>
    <LanguagePicker mine={mine}/>
  </aside>
}

view LanguagePicker(mine: my_languages) {
  live others = Language.all.filter(language => not mine.ranking.has(language))

  fn reorder(move: sortable.Move<Language>) {
    var languages: List<Language> = copy mine.ranking
    move.apply(edit languages, language => language)
    mine.set(languages)
  }

  <div class="stack">
    if mine.ranking.is_empty() {
      <p>"Choose every language that you understand, starting with your best."</p>
    } else {
      <p class="muted">"Your best comes first. Drag to change the order."</p>
      <Sortable
        class="ranking"
        items={mine.ranking}
        id={language => language}
        name={language => language.label}
        label="Your languages, best first"
        on.move={reorder(value)}
      >
        view row(language) {
          <RankedLanguage
            language={language}
            on.remove={mine.set(mine.ranking.filter(other => other != language))}
          />
        }
      </Sortable>
    }
    <div class="chips">
      for language in @others key language {
        <button
          class="small"
          aria-label="Add {language.label}"
          on.click={mine.set(mine.ranking + [language])}
        >
          <Icon name={icons.plus}/>{language.label}
        </button>
      }
    </div>
    if mine.is_visitor {
      <small class="muted">
        "This is kept on your device. " <a href="/sign-in">"Join"</a>
        ", and your languages will count toward what's translated next."
      </small>
    } else {
      <small class="muted">"Translators see how many readers chose a language, but not who."</small>
    }
  </div>
}

view RankedLanguage(language: Language, on.remove) {
  <div class="ranked-language in-{language.name}">
    <span lang={language.tag}>{language.label}</span>
    <button class="ghost icon small" aria-label="Remove {language.label}" on.click={on.remove()}>
      <Icon name={icons.x}/>
    </button>
  </div>
}
