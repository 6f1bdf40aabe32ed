// One notice beside its translation into one language.
import calls
import router
import widgets/dialog
import widgets/relative_time { RelativeTime }
import ../../share/languages { Language }
import ../../src/translating
import ../../src/worksheets { Job }
import ./history_dialog { HistoryButton }
import ./layout { BackLink, Layout }
import ./team_parts { NotUpYet, StatusBadge }
import ./translation_form { TranslationForm }
import ../../src/readers

// `start` is the id of a paragraph whose form is open to begin with.
view WorksheetScreen(
  id: Text,
  language: Language,
  start: Text = "",
) at "/translate/{id}/{language}" in Layout {
  live sheet = await Server.worksheets.open(id, language)
  live done = @sheet.jobs.count(job => job.current is not none)
  var open_ids: List<Text> = [start]

  fn close(job_id: Str) { @open_ids.retain(other => other != job_id) }

  fn open_next_after(number: Int) {
    for later, job in @sheet.jobs {
      if later > number and job.current is none { return @open_ids.push(job.id) }
    }
  }

  <title>"{language.label}: {@sheet.title}"</title>
  <BackLink href="/translate">"What to translate next"</BackLink>
  <header>
    <hgroup>
      <h1 lang={@sheet.original_language.tag}>{@sheet.title}</h1>
      <p>"{@done} of {@sheet.jobs.size} current in {language.label}"</p>
      if @sheet.is_open { <p><NotUpYet goes_up_at={@sheet.goes_up_at}/></p> }
    </hgroup>
    <select
      aria-label="Translate into"
      value={language}
      on.change={router.push("/translate/{id}/{value.name}")}
    >
      for choice in Language.all key choice { <option value={choice.name}>{choice.label}</option> }
    </select>
  </header>
  <div class="stack">
    for number, job in @sheet.jobs {
      name: Text = if number == 0 { "Heading" } else { "Paragraph {number}" }
      <article class="card stack job" tabindex="-1">
        <header class="row">
          <h2>{name}</h2>
          <StatusBadge status={job.status}/>
          if job.status is not :original and not @open_ids.has(job.id) {
            <JobButtons
              id={id}
              language={language}
              job={job}
              name={name}
              on.open={@open_ids.push(job.id)}
            />
          }
        </header>
        if job.status is not :original and @open_ids.has(job.id) {
          <TranslationForm
            key={job.id}
            id={id}
            language={language}
            job={job}
            on.publish={open_next_after(number)}
            on.close={close(job.id)}
          />
        } else {
          <JobTexts language={language} job={job}/>
        }
      </article>
    }
  </div>
}

// Leads to the worksheet for the viewer's best language, other than the original's.
pub view TranslateLink(id: Text, original: Language) {
  live ranking = Server.readers.my_ranking()
  live candidates = (if @ranking is some(some(ranked)) { ranked } else { [] }) + Language.all

  if @candidates.first_where(it => it != original) is some(language) {
    <a class="button" href="/translate/{id}/{language.name}">"Translate this notice"</a>
  }
}

view JobButtons(id: Text, language: Language, job: Job, name: Str, on.open) {
  live decision = calls.deciding_on(job.current)
  live verb = match job.status {
    :missing => "Translate"
    :outdated | :withdrawn => "Update"
    :current | :original => "Edit"
  }

  action withdraw() {
    skip if running

    detail =
      "Readers will stop getting it at once, along with every translation that was made from it."
    if await dialog.confirm(
      "Withdraw this translation?",
      detail: detail,
      accept: "Withdraw it",
      is_destructive: true,
    ) {
      await Server.translating.withdraw(id, job.id, language, @decision.seen)
    }
  }

  <div class="chips end">
    if job.status is :current {
      <button class="ghost small" aria-label="Withdraw {name}" on.click={withdraw()}>
        "Withdraw"
      </button>
    }
    <button class="small" aria-label="{@verb} {name}" on.click={on.open()}>{@verb}</button>
    <HistoryButton id={id} paragraph_id={job.id} name={name}/>
  </div>
}

view JobTexts(language: Language, job: Job) {
  <div class="side-by-side">
    <p class="original" lang={job.original.language.tag}>{job.original.text}</p>
    if job.existing is some(existing) {
      <div class="passage in-{language.name}" class.stale={job.current is none}>
        <p class="translated" lang={language.tag}>{existing.text}</p>
        <small class="muted">
          "By {existing.author}, from {existing.source_language.label}, "
          <RelativeTime at={existing.saved_at} is_past={true}/>
        </small>
      </div>
    }
  </div>
}
