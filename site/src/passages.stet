// The parts that draw a paragraph and say which language it's in.
import icons { Icon }
import widgets/relative_time { RelativeTime }
import ../../share/languages { Language }
import ../../share/phones/finder { Phone }
import ../../src/board { Assembled }

pub view LanguageTag(language: Language) {
  <span class="language-tag in-{language.name}" lang={language.tag}>{language.label}</span>
}

// A text whose phone numbers can be tapped to call them.
pub view CallableText(text: Str) {
  for at, piece in finder.pieces(text) key at {
    match piece {
      :words(words) => "{words}"
      :phone(phone) => <PhoneNumber phone={phone}/>
    }
  }
}

view PhoneNumber(phone: Phone) {
  if phone.is_callable() and Href.tel(phone.dialed) is some(link) {
    <a class="phone" dir="ltr" href={link}>{phone.written}</a>
  } else {
    <span dir="ltr">{phone.written}</span>
  }
}

pub view Dateline(notice: Assembled) {
  <p class="dateline">
    if notice.is_urgent {
      <span class="badge danger"><Icon name={icons.siren}/>"Urgent"</span>
    }
    <span>"Posted " <RelativeTime at={notice.published_at} is_past={true}/></span>
    if notice.revised_at is some(at) {
      <strong>"Updated " <RelativeTime at={at} is_past={true}/></strong>
    }
  </p>
}

// A string of beads, with one for each paragraph in its language's color, and their names.
pub view Beads(languages: List<Language>) {
  live named =
    Language.all.filter(it => languages.has(it)).sorted_by(it => languages.find(it) else 0)

  <div class="chips">
    <span class="beads" aria-hidden="true">
      for at, language in languages key at { <i class="in-{language.name}"></i> }
    </span>
    for language in @named key language { <LanguageTag language={language}/> }
  </div>
}
