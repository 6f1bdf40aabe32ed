// A paragraph that's built here has never been shared, like one that an earlier release saved.
import ./helpers { bare_notice, state_with }
import ./paragraphs { Revision, Stamp, Wording }
import ./state { Stage }

fn at_hour(hour: Int) -> Stamp { Stamp { user_id: "eve", at: Moment.epoch() + 1h * hour } }

fn revise(edit paragraph: Paragraph, text: Wording, changes_meaning: Bool, hour: Int) {
  paragraph.revise(Revision { text, changes_meaning, saved: at_hour(hour) }) catch _ {
    panic("it has no numbers")
  }
}

// The paragraph after an upgrade, if its notice came to this stage at hour 5.
fn upgraded(paragraph: Paragraph, stage: Stage = :published) -> Paragraph {
  var db = state_with(bare_notice(stage, at_hour(5).at), paragraph)
  expect needs_upgrade(db, "a") == (stage is :published)
  upgrade_notice(edit db, "a")
  expect not needs_upgrade(db, "a")
  db.paragraphs.get(("a", "1")) else panic("it's still saved")
}

fn hidden(paragraph: Paragraph) -> List<Text> {
  paragraph.for_editors.map(version => Text(paragraph.text_of(version)))
}

test "an old notice hides what had gone by its latest publication, and nothing that went later" {
  var paragraph = Paragraph(:english, "Drafted", at_hour(0))
  paragraph.translate(:revision(0), :zulu, "Outdated", at_hour(1))
  revise(edit paragraph, "Reworded", true, 2)
  paragraph.translate(:revision(1), :xhosa, "Withdrawn", at_hour(2))
  paragraph.withdraw(:xhosa, at_hour(3))
  paragraph.translate(:revision(1), :sotho, "Replaced", at_hour(3))
  paragraph.translate(:revision(1), :sotho, "Replaced later", at_hour(4))
  paragraph.translate(:revision(0), :sotho, "Held back", at_hour(4))
  paragraph.translate(:revision(1), :venda, "Withdrawn later", at_hour(4))
  revise(edit paragraph, "Published", false, each(4, 5))

  paragraph.translate(:revision(0), :swati, "Late", at_hour(6))
  paragraph.translate(:revision(2), :sotho, "Outdated later", at_hour(6))
  paragraph.withdraw(:venda, at_hour(7))
  revise(edit paragraph, "Latest", true, 8)
  expect hidden(upgraded(paragraph))
    == ["Drafted", "Reworded", "Outdated", "Withdrawn", "Replaced", "Held back", "Late"]
}

test "an old translation that readers have again stays, but no other comes back" {
  var paragraph = Paragraph(:english, "Stay.", at_hour(0))
  paragraph.translate(:revision(0), :afrikaans, "Bly, sê Thandi.", at_hour(1))
  paragraph.translate(:revision(0), :zulu, "Hlala.", at_hour(2))
  paragraph.translate(:translation(1), :afrikaans, "Bly.", at_hour(3))

  var withdrawn_after = upgraded(paragraph)
  withdrawn_after.withdraw(:zulu, at_hour(6))
  expect current_in(withdrawn_after, :afrikaans) is none

  paragraph.withdraw(:zulu, at_hour(6))
  expect current_in(upgraded(paragraph), :afrikaans) == :translation(0)
  expect hidden(upgraded(paragraph)) == []
}

test "an old notice that's off the board hides what has gone when it's next published" {
  var paragraph = Paragraph(:english, "Sipho says Tuesday.", at_hour(0))
  revise(edit paragraph, "Open on Tuesday.", true, 6)
  var later = upgraded(paragraph, each(:draft, :taken_down))
  share(edit later)
  expect hidden(later) == ["Sipho says Tuesday."]
}

test "what was on the board before the upgrade stays open after a take-down" {
  var paragraph = Paragraph(:english, "Open on Monday.", at_hour(0))
  revise(edit paragraph, "Open on Friday.", true, 6)
  var later = upgraded(paragraph)
  later.close()
  revise(edit later, "Sipho says Tuesday.", true, 7)
  revise(edit later, "Open on Tuesday.", true, 8)
  share(edit later)
  expect hidden(later) == ["Sipho says Tuesday."]
}
