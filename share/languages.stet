// The languages that notices come in, and how a reader ranks them.
import json { Json }

// Each has the name that its own speakers use, and the tag that tells a screen reader how to say
// it.
pub table Language | label: Str   | tag: Literal {
  zulu             | "isiZulu"    | "zu"
  xhosa            | "isiXhosa"   | "xh"
  afrikaans        | "Afrikaans"  | "af"
  sepedi           | "Sepedi"     | "nso"
  english          | "English"    | "en"
  tswana           | "Setswana"   | "tn"
  sotho            | "Sesotho"    | "st"
  tsonga           | "Xitsonga"   | "ts"
  swati            | "siSwati"    | "ss"
  venda            | "Tshivenḓa"  | "ve"
  ndebele          | "isiNdebele" | "nr"
}

pub Language is Json

// The languages that a reader understands, best first.
pub type Ranking = List<Language> where has_no_repeats(it), "List each language only once."

pub fn has_no_repeats(languages: [Language]) -> Bool {
  Language.all.all(language => languages.count(other => other == language) <= 1)
}
