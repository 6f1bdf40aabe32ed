// Shows which translations descend from which, and so why one is held back.
import icons { Icon }
import extra/tree_view
import extra/viewers/trees
import widgets/dialog
import widgets/relative_time { RelativeTime }
import ../../src/history { Entry, Fate, History, Version }
import ./team_parts { Changes }

pub view HistoryButton(id: Text, paragraph_id: Text, name: Str) {
  var is_open = false

  <button
    class="ghost icon small"
    aria-label="History of {name}"
    data-tip="History"
    on.click={@is_open = true}
  >
    <Icon name={icons.git_branch}/>
  </button>
  if @is_open {
    <HistoryDialog id={id} paragraph_id={paragraph_id} on.close={@is_open = false}/>
  }
}

view HistoryDialog(id: Text, paragraph_id: Text, on.close) {
  live found = Server.history.of_paragraph(id, paragraph_id)

  <dialog.Dialog class="history" aria-label="History" on.close={on.close()}>
    <header class="row">
      <hgroup>
        <h2>"History"</h2><p>"Each translation is under the text that it was made from."</p>
      </hgroup>
      <button class="end" on.click={on.close()}>"Close"</button>
    </header>
    if @found is some(past) { <FamilyTree past={past}/> }
    if @found.failure is some(error) { <p class="alert danger">{error.message}</p> }
  </dialog.Dialog>
}

view FamilyTree(past: History) {
  var selected = id_of(past.revisions[past.revisions.size - 1].version)
  live entries = past.revisions.reversed() + past.translations
  live outline =
    trees.from_records(@entries, entry => as_item(entry, past), entry => entry.source.map(id_of))
  live tree = tree_view.tree(
    @outline,
    selected: @selected,
    selects_branches: true,
    on.select: @selected = value,
  )

  <div class="side-by-side">
    <tree_view.Rows tree={@tree} label="Versions" class="family-tree">
      view row(it) {
        <tree_view.TreeRow tree={@tree} row={it}>
          <span class="version">{it.label}</span>
          if with_id(@entries, it.id) is some(entry) { <FateBadge fate={entry.fate}/> }
        </tree_view.TreeRow>
      }
    </tree_view.Rows>
    if with_id(@entries, @selected) is some(entry) { <EntryDetail entry={entry} past={past}/> }
  </div>
}

view EntryDetail(entry: Entry, past: History) {
  <div class="passage in-{entry.language.name}">
    <p class="words" lang={entry.language.tag}>{entry.text}</p>
    <small class="muted">
      "Saved by {entry.saved.name}, " <RelativeTime at={entry.saved.at} is_past={true}/>
    </small>
    if entry.withdrawn is some(withdrawn) {
      <small class="danger">
        "Withdrawn by {withdrawn.name}, " <RelativeTime at={withdrawn.at} is_past={true}/>
      </small>
    }
    if entry.version is :translation(_) and entry.source is none {
      <small class="muted">"Made from a text that only editors can see."</small>
    }
    if past.revisions.find_where(it => it.version == entry.version) is some(at) and at > 0 {
      <Changes before={past.revisions[at - 1].text} after={entry.text}/>
    }
  </div>
}

view FateBadge(fate: Fate) {
  match fate {
    :in_use => <span class="badge success">"Current"</span>
    :reworded => <span class="badge">"Reworded"</span>
    :outdated => <span class="badge warning">"Outdated"</span>
    :withdrawn => <span class="badge danger">"Withdrawn"</span>
  }
}

fn as_item(entry: Entry, past: History) -> trees.Item {
  label = match entry.version {
    :translation(_) => entry.language.label
    :revision(0) => "First written"
    :revision(_) if entry.version == past.revisions[0].version => if began_on_the_board(past) {
      "As published"
    } else {
      "First shared"
    }
    :revision(_) => if entry.changes_meaning { "New meaning" } else { "New wording" }
  }

  trees.Item { id: id_of(entry.version), label, starts_open: true }
}

// Whether the earliest revision that's listed is the one with which the notice went up.
fn began_on_the_board(past: History) -> Bool {
  past.published_at is some(at) and past.revisions[1..].all(it => it.saved.at >= at)
}

fn id_of(version: Version) -> Text {
  match version {
    :revision(at) => "revision-{at}"
    :translation(at) => "translation-{at}"
  }
}

fn with_id(entries: [Entry], id: Str) -> Entry? {
  entries.first_where(it => id_of(it.version) == id)
}
