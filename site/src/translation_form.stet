// The form in which one paragraph is translated.
import form_state
import icons { Icon }
import page
import widgets/dialog
import widgets/tabs
import widgets/toasts
import ../../share/languages { Language }
import ../../share/phones
import ../../share/refusals
import ../../src/offers { Offer }
import ../../src/translating { Basis, Standing, TranslatedWording }
import ../../src/worksheets { Job, Source }
import ./team_parts { Changes }

// `on.publish` is called if what's saved goes to readers, and isn't held back.
pub view TranslationForm(id: Text, language: Language, job: Job, on.publish, on.close) {
  // `job` follows other people's changes, but what's typed here doesn't. So the form keeps the job
  // as it was, and saves against that, until the translator says that they've caught up.
  var seen = copy job

  // The form is drawn afresh when its source changes, so each of its entries is kept out here.
  var typed = job.existing?.text else ""
  var was_wrong = false

  // The translation that `typed` began as. Catching up changes `seen`, but not this.
  var began_with = job.existing?.version

  // A touched-up translation still owes its words to the same source, so that's the default.
  var source_language = job.existing?.source_language else job.original.language
  live source = source_in(@seen, @source_language)

  // This does follow other people's changes, so that one that's withdrawn is no longer offered.
  live offer = Server.offers.find(id, job.id, @seen.original.version, language)

  action save(text: TranslatedWording, corrects_mistake: Bool = false) {
    skip if running

    var basis = Basis {
      language,
      source: @source.version,
      replaces: @seen.current,
      began_with: @began_with,
    }

    standing = await save_or_ask(id, job, edit basis, text, corrects_mistake) else return
    if standing is :in_force {
      toasts.show("Saved in {language.label}.", kind: :success)
      await on.publish()
    } else {
      toasts.show(
        "Saved, but held back, since the text that you worked from is {standing.name}.",
        kind: :warning,
        duration: 0s,
      )
    }

    await on.close()
  }

  if interruption(@seen, job, @source) is some(reason) {
    <Interrupted reason={reason} seen={@seen} job={job} on.catch_up={@seen = job}/>
  }
  <div class="side-by-side">
    <SourcePane job={@seen} source={@source} on.choose={@source_language = value}/>

    // After a reload the page puts typing back only if the key is the same, so words that were
    // typed for an old text can't reappear beside a new one, nor an edit of what's been withdrawn.
    <form
      id="translation-{job.id}"
      key="{@seen.meaning} {@seen.status.name} {@source.text}"
      on.submit={save(form)}
    >
      <div>
        <label>
          "Your {language.label}"
          <textarea name="text" lang={language.tag} value={edit @typed} autofocus></textarea>
        </label>
      </div>
      <PhoneChecklist original={job.original.text} text={@typed}/>
      if @offer is some(some(offer)) {
        <UsedBefore
          offer={offer}
          language={language}
          original_language={job.original.language}
          on.use={await form_state.enter("translation-{job.id}", "text", offer.text)}
        />
      }
      // A tick counts even once what it was for has gone, so it stays in sight.
      <label hidden={@seen.current is none and not @was_wrong}>
        <input type="checkbox" name="corrects_mistake" checked={edit @was_wrong}/>
        "The old one was wrong, so withdraw what was translated from it"
      </label>
      <footer>
        <button class="primary">"Save translation"</button>
        <button type="button" on.click={on.close()}>"Cancel"</button>
      </footer>
    </form>
  </div>
}

// A form can begin with a held-back text, which one careless press would put on the board. So
// "Is this still right?" is asked of two texts, which needn't be the same:
// - the language's latest held-back one, however it came into the form. The page can see that.
// - the one that the form began with, if it's held back by now. The page can't see that once
//   there's a newer one, so the server refuses it until `began_with` is left out.
// Returns none if they don't confirm it.
fn save_or_ask(
  id: Text,
  job: Job,
  edit basis: Basis,
  text: TranslatedWording,
  corrects_mistake: Bool,
) -> Standing? {
  is_latest_held_back = job.current is none and job.existing?.text == text
  if not is_latest_held_back {
    {
      return await Server.translating.save(id, job.id, basis, text, corrects_mistake)
    } catch e {
      if e.code != refusals.unconfirmed { fail e }
    }
  }

  if not await is_still_right() { return none }
  basis.began_with = none
  await Server.translating.save(id, job.id, basis, text, corrects_mistake)
}

fn is_still_right() -> Bool {
  detail = "It was held back, and you haven't changed it."
  await dialog.confirm("Is this still right?", detail: detail, accept: "Yes, it's right")
}

fn source_in(job: Job, language: Language) -> Source {
  job.other_sources.first_where(source => source.language == language) else job.original
}

view SourcePane(job: Job, source: Source, on.choose: Language) {
  live languages = [job.original.language] + job.other_sources.map(it => it.language)
  var id = page.uuid()

  <div class="stack source">
    <tabs.Tabs
      id="source-{@id}"
      aria-label="Translate from"
      items={@languages}
      selected={source.language}
      on.select={on.choose(value)}
    >
      view label(language) { "From {language.label}" }
    </tabs.Tabs>
    <tabs.Panel id="source-{@id}">
      <p class="words" lang={source.language.tag}>{source.text}</p>
    </tabs.Panel>
    if job.existing is some(existing) and existing.original_then != job.original.text {
      <div class="since">
        <small class="muted">"How the original has changed since it was last translated"</small>
        <Changes before={existing.original_then} after={job.original.text}/>
      </div>
    }
  </div>
}

view UsedBefore(offer: Offer, language: Language, original_language: Language, on.use) {
  <div class="offer" role="group" aria-label="Used before">
    <h3>"Used before"</h3>
    <p class="translated" lang={language.tag}>{offer.text}</p>
    <small class="muted">
      "In “" <span lang={original_language.tag}>{offer.title}</span> "”, by {offer.author}"
    </small>
    <button type="button" class="small" on.click={on.use()}>"Use this"</button>
  </div>
}

// Shows as they type what the server will check when they save.
view PhoneChecklist(original: Str, text: Str) {
  live missing = phones.only_in(original, text)

  <div class="chips phone-checks">
    for at, phone in phones.find(original) key at {
      if @missing.has(phone) {
        <span class="badge warning"><Icon name={icons.phone}/>"Needs {phone.name()}"</span>
      } else {
        <span class="badge success"><Icon name={icons.check}/>"Has {phone.name()}"</span>
      }
    }
    for at, phone in phones.only_in(text, original) key at {
      <span class="badge danger">
        <Icon name={icons.x}/>"{phone.name()} isn't in the original"
      </span>
    }
  </div>
}

// ## What others have done meanwhile

table Interruption | message: Str {
  new_meaning      | "An editor has changed the meaning since you began. If you save without the new text, yours will be held back."
  new_translation  | "Someone else has translated this since you began."
  withdrawn        | "The translation that you began with has been withdrawn. Check that yours doesn't have its mistake."
  changed_source   | "The text that you're working from has been reworded or withdrawn."
}

fn interruption(seen: Job, now: Job, source: Source) -> Interruption? {
  if now.meaning != seen.meaning { return :new_meaning }
  if now.current != seen.current {
    return if now.current is none { :withdrawn } else { :new_translation }
  }

  if source_in(now, source.language) != source { :changed_source } else { none }
}

view Interrupted(reason: Interruption, seen: Job, job: Job, on.catch_up) {
  <div class="interrupted" role="alert">
    <strong>{reason.message}</strong>
    if job.original.text != seen.original.text {
      <Changes before={seen.original.text} after={job.original.text}/>
    }
    if job.current is not none and job.current != seen.current and job.existing is some(theirs) {
      <p>"{theirs.author} wrote: {theirs.text}"</p>
    }
    <button class="small" on.click={on.catch_up()}>"Carry on from the latest"</button>
  </div>
}
