import ./paragraphs { new_meaning, reworded, stamp, translated }

test "a reader gets their best language that's current, or else the original" {
  paragraph = translated()
  expect best_version(paragraph, [:venda, :xhosa, :zulu]) == :translation(1)
  expect best_version(paragraph, [:english, :zulu]) == :revision(0)
  expect best_version(paragraph, [:venda]) == :revision(0)
  expect best_version(paragraph, []) == :revision(0)
}

test "a late translation from an old screen doesn't displace a current one" {
  var paragraph = translated()
  paragraph.revise(new_meaning("Don't call 112."))
  expect status_in(paragraph, :zulu) == :outdated and status_in(paragraph, :venda) == :missing
  paragraph.translate(:revision(1), :zulu, "Ungashayeli u-112.", stamp)
  paragraph.translate(:revision(0), :zulu, "Fonela u-112.", stamp)
  expect best_version(paragraph, [:zulu]) == :translation(4)
  expect status_in(paragraph, :zulu) == :current
}

type Tongue = Language where it is :english | :zulu | :xhosa | :sotho
type Step = reword | change_meaning | translate(source: u8, into: Tongue) | withdraw(Tongue)

// The model lists each version's ancestors' languages, and strikes versions out as things happen.
data Entry {
  version: Version,
  language: Language,
  ancestry: List<Language> = [],
  is_good: Bool = true,
}

test "any history gives the version that a plain model does" (
  steps: List<Step>,
  ranking: List<Tongue>,
) {
  var paragraph = Paragraph(:english, "Text", stamp), original = Version.revision(0)
  var model: List<Entry> = [Entry { version: original, language: :english }]
  for step in steps {
    match step {
      :reword | :change_meaning => {
        if step is :change_meaning {
          for edit entry in model { entry.is_good = false }
        }

        original = :revision(paragraph.revisions.size)
        model.push(Entry { version: original, language: :english })
        paragraph.revise(if step is :reword { reworded("Text") } else { new_meaning("Text") })
      }
      :translate(pick, language) => {
        source = copy model[Int(pick) % model.size]
        if language == :english or language == source.language { continue }
        version = Version.translation(paragraph.translations.size)
        model.push(Entry { ..source, version, language, ancestry: source.ancestry + [language] })
        paragraph.translate(source.version, language, "Text", stamp)
      }
      :withdraw(language) => {
        for edit entry in model {
          if entry.ancestry.has(language) { entry.is_good = false }
        }

        paragraph.withdraw(language, stamp)
      }
    }

    choices = ranking.filter_map(
      language => model.last_where(it => it.is_good and it.language == language)?.version
    )
    expect best_version(paragraph, ranking) == (choices.first() else original)
  }
}

test "a translation that was saved with a wrong line is held back until it's mended" {
  var paragraph = paragraphs.with_wrong_line()
  expect best_version(paragraph, [:afrikaans, :zulu]) == :translation(0)
  expect status_in(paragraph, :afrikaans) == :outdated
  paragraph.translate(:revision(0), :afrikaans, "Bel 011 555 0123/4.", stamp)
  expect best_version(paragraph, [:afrikaans, :zulu]) == :translation(2)
}

test "a wrong number that's held back doesn't return when the original is reworded" {
  var paragraph = paragraphs.with_wrong_number("Call 10111/112.", "Bel 10111 of 116.")
  expect status_in(paragraph, :afrikaans) == :outdated
  paragraph.revise(reworded("Call 10111 or 112."))
  expect best_version(paragraph, [:afrikaans, :zulu]) == :translation(0)
}
