// The translators' list of what's missing.
import storage
import extra/data_table { FilterOption }
import ../../share/languages { Language }
import ../../src/backlog { Gap }
import ../../src/readers
import ./layout { Layout }
import ./passages { LanguageTag }
import ./team_parts { NotUpYet, StatusBadge }

live only_mine = storage.slot("only-my-languages", false)

view BacklogScreen() at "/translate" in Layout {
  live missing = await Server.backlog.list()
  live my_ranking = await Server.readers.my_ranking()
  live mine = @my_ranking else []
  live is_narrowed = @only_mine.value and not @mine.is_empty()
  live gaps = @missing.gaps.filter(gap => not @is_narrowed or @mine.has(gap.language))

  <title>"Translate"</title>
  <header>
    <hgroup>
      <h1>"What to translate next"</h1>
      <p>
        "Each missing paragraph, by how many readers would get it in a language that they prefer."
      </p>
    </hgroup>
    if not @mine.is_empty() {
      <label>
        <input
          type="checkbox"
          role="switch"
          checked={@is_narrowed}
          on.change={@only_mine.set(checked)}
        />
        "Only my languages"
      </label>
    }
  </header>
  <dl class="stats">
    <div><dt>"Readers counted"</dt><dd>{@missing.readers.with_commas()}</dd></div>
    <div><dt>"Missing translations"</dt><dd>{@gaps.size.with_commas()}</dd></div>
    <div>
      <dt>"Wanted by a reader"</dt><dd>{@gaps.count(gap => gap.helps > 0).with_commas()}</dd>
    </div>
    <div>
      <dt>"Outdated by an edit"</dt>
      <dd>{@gaps.count(gap => gap.status is :outdated).with_commas()}</dd>
    </div>
  </dl>
  <GapTable gaps={@gaps}/>
}

view GapTable(gaps: List<Gap>) {
  live languages = Language.all.map(it => FilterOption { value: it.name, label: it.label })
  live columns = [
    data_table.column("title", "Paragraph", cell_class: "wrap", also_shows: ["excerpt"]),
    data_table.column("language", "Into", options: @languages),
    data_table.column("status", "Status"),
    data_table.column("helps", "Would help"),
    data_table.column("stranded", "Can't read it now"),
  ]
  live table = data_table.table(gaps, gap => "{gap.paragraph_id}-{gap.language.name}", @columns)
  live most = gaps.first()?.helps else 0

  <data_table.Toolbar table={@table}/>
  <data_table.Table
    table={@table}
    label="Missing translations"
    empty="Nothing is waiting to be translated."
  >
    view cell(gap, field) {
      match field {
        "title" => <GapLink gap={gap}/>
        "language" => <LanguageTag language={gap.language}/>
        "status" => <StatusBadge status={gap.status}/>
        "helps" => <HelpsBar gap={gap} most={@most}/>
        else => <span class="stranded" class.muted={gap.stranded == 0}>
          {gap.stranded.with_commas()}
        </span>
      }
    }
  </data_table.Table>
  <data_table.Footer table={@table}/>
}

view GapLink(gap: Gap) {
  <div class="gap">
    <a
      class="row-link"
      href="/translate/{gap.notice_id}/{gap.language.name}?start={gap.paragraph_id}"
    >
      {gap.excerpt}
    </a>
    <small class="muted">
      if gap.is_urgent { <strong class="danger">"Urgent · "</strong> }
      if gap.number == 0 { "Heading" } else { "Paragraph {gap.number} of {gap.title}" }
    </small>
    if not gap.is_up { <NotUpYet goes_up_at={gap.goes_up_at}/> }
  </div>
}

view HelpsBar(gap: Gap, most: Int) {
  <span class="helps in-{gap.language.name}">
    <span class="bar"><i style.width="{100 * gap.helps / max(most, 1)}%"></i></span>
    <strong>{gap.helps.with_commas()}</strong>
  </span>
}
