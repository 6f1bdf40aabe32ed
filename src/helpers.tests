// What the tests share. Paragraph 0 is a notice's heading. Accounts come from account.tests and
// people.tests, and sample paragraphs from paragraphs.tests, which can see their fields.
import calls { Edit, ExportCall, Seen }
import test_tabs { BrowserTab }
import time
import server/scenarios { TestClient, anonymous }
import ../share/languages { Language, Ranking }
import ../share/south_african_time { from_moment, Times }
import ./account { joined }
import ./backlog
import ./board
import ./desk { Outline }
import ./history
import ./paragraphs { Paragraph, Standing, TranslatedWording, Wording }
import ./people { invited }
import ./readers
import ./revising { Change, Original }
import ./scheduling
import ./state { Notice, Stage, State }
import ./translating { Basis }
import ./worksheets { Job }

// ## People

pub fn new_editor(name: Str = "eve") -> TestClient { invited(name, :editor).0 }

pub fn new_translator(name: Str = "tom") -> TestClient { invited(name, :translator).0 }

pub fn reader(name: Str, ranking: Ranking) -> TestClient {
  client = joined(name)
  client.send(Server.readers.rank(ranking))
  client
}

// ## An editor's steps

pub fn seen_now(editor: TestClient, id: Str) -> Seen<Outline> {
  Seen.of(editor.send(Server.desk.outline(id)))
}

pub fn publish_by_hand(editor: TestClient, id: Str) {
  editor.send(Server.desk.publish(seen_now(editor, id)))
}

pub fn take_down_by_hand(editor: TestClient, id: Str) {
  editor.send(Server.desk.take_down(seen_now(editor, id)))
}

pub fn open_to_translators(editor: TestClient, id: Str) {
  editor.send(Server.desk.open(seen_now(editor, id)))
}

// These three return the notice's id.
pub fn drafted(
  editor: TestClient,
  heading: Wording,
  body: Str = "",
  language: Language = :english,
) -> Text {
  editor.send(Server.desk.create(language, heading, body))
}

pub fn published(
  editor: TestClient,
  heading: Wording,
  body: Str,
  language: Language = :english,
) -> Text {
  id = drafted(editor, heading, body, language)
  publish_by_hand(editor, id)
  id
}

pub fn opened(editor: TestClient, heading: Wording, body: Str) -> Text {
  id = drafted(editor, heading, body)
  open_to_translators(editor, id)
  id
}

pub fn original(editor: TestClient, id: Str, number: Int) -> Original {
  found = editor.send(Server.revising.manuscript(id))
  if number == 0 { found.heading } else { found.body[number - 1] }
}

pub fn revise_to(editor: TestClient, id: Str, number: Int, text: Wording, change: Change) {
  was = original(editor, id, number)
  _ = editor.send(Server.revising.revise(id, was.id, Edit.of(was.text, text), change))
}

// ## Times

// A South African time on Tuesday 2 March 2027, which is the day after a scene starts.
pub fn at(clock: Str) -> Moment {
  time.parse("2027-03-02T{clock}:00+02:00") else panic("not a time")
}

pub fn times_of(editor: TestClient, id: Str) -> Times {
  editor.send(Server.revising.manuscript(id)).times
}

// "" is no time.
pub fn typed(goes_up: Str, comes_down: Str) -> Times {
  Times {
    goes_up: if goes_up != "" { from_moment(at(goes_up)) } else { none },
    comes_down: if comes_down != "" { from_moment(at(comes_down)) } else { none },
  }
}

// Reads the editor's screen now, and returns the call that would set these times from it.
pub fn setting(editor: TestClient, id: Str, goes_up: Str, comes_down: Str) -> ExportCall<Times> {
  change = Edit.of(times_of(editor, id), typed(goes_up, comes_down))
  Server.scheduling.set_times(seen_now(editor, id), change)
}

pub fn schedule(editor: TestClient, id: Str, goes_up: Str, comes_down: Str) {
  _ = editor.send(setting(editor, id, goes_up, comes_down))
}

// ## A translator's steps

pub fn job_of(translator: TestClient, id: Str, number: Int, language: Language) -> Job {
  copy translator.send(Server.worksheets.open(id, language)).jobs[number]
}

// Reads the worksheet now, and returns the call that would save a translation from it.
pub fn begin(
  translator: TestClient,
  id: Str,
  number: Int,
  languages: (Language, Language),
  text: TranslatedWording,
  corrects_mistake: Bool = false,
) -> ExportCall<Standing> {
  (from_language, language) = languages
  job = job_of(translator, id, number, language)
  source = job.other_sources.first_where(it => it.language == from_language) else job.original
  expect source.language == from_language
  basis = Basis { language, source: source.version, replaces: job.current }
  Server.translating.save(id, job.id, basis, text, corrects_mistake)
}

pub fn translate(
  translator: TestClient,
  id: Str,
  number: Int,
  languages: (Language, Language),
  text: TranslatedWording,
) {
  expect translator.send(begin(translator, id, number, languages, text)) == :in_force
}

pub fn withdrawal(
  translator: TestClient,
  id: Str,
  number: Int,
  language: Language,
) -> ExportCall<()> {
  job = job_of(translator, id, number, language)
  Server.translating.withdraw(id, job.id, language, Seen.of(job.current))
}

// Opens the first paragraph's form, as its link in the list of missing translations does.
pub fn open_form(translator: TestClient, id: Str, language: Language = :afrikaans) -> BrowserTab {
  paragraph_id = job_of(translator, id, 1, language).id
  translator.open_tab("/translate/{id}/{language.name}?start={paragraph_id}")
}

// A notice whose one paragraph has gone from English to isiZulu, and from that to isiXhosa.
pub fn relayed(editor: TestClient, translator: TestClient) -> Text {
  id = published(editor, "Floods", "Call 0800 555 012.")
  translate(translator, id, 1, (:english, :zulu), "Shayela u-0800 555 012.")
  translate(translator, id, 1, (:zulu, :xhosa), "Tsalela u-0800 555 012.")
  id
}

// For "Do not drink.", the isiZulu is right. The Afrikaans is wrong, and so is the isiXhosa from
// it.
pub fn mistranslate(translator: TestClient, id: Str) {
  translate(translator, id, 1, (:english, :zulu), "Ungaphuzi.")
  translate(translator, id, 1, (:english, :afrikaans), "Drink.")
  translate(translator, id, 1, (:afrikaans, :xhosa), "Sela.")
}

// ## What people get

// The first paragraph, as a reader of just this language gets it.
pub fn read_in(id: Str, language: Language) -> Text {
  copy anonymous().send(Server.board.notice(id, [language])).body[0].text
}

pub fn is_hidden_from(translator: TestClient, id: Str) -> Bool {
  reply = translator.post_call(Server.worksheets.open(id, :zulu))
  if_missing = translator.post_call(Server.worksheets.open("missing", :zulu))
  (reply.status(), reply.body) == (if_missing.status(), if_missing.body)
}

// Every reply that someone can get about a notice and its first paragraph, run together.
pub fn all_sent_to(client: TestClient, id: Str, paragraph_id: Str, is_up: Bool = true) -> Text {
  var replies = [
    client.post_call(Server.history.of_paragraph(id, paragraph_id)),
    client.post_call(Server.backlog.list()),
  ].list()
  for language in [Language.afrikaans, :zulu, :xhosa] {
    replies.push(client.post_call(Server.worksheets.open(id, language)))
    if is_up {
      replies.push(client.post_call(Server.board.notice(id, [language])))
    }
  }

  expect replies.all(reply => reply.status() == 200)
  replies.map(reply => copy reply.body).join("\n")
}

// ## States that are built by hand, with no server

// A notice that has only its heading.
pub fn bare_notice(stage: Stage = :draft, stage_began: Moment = Moment.epoch()) -> Notice {
  Notice { heading_id: "1", stage, stage_began }
}

pub fn insert_notice(edit db: State, id: Str, notice: Notice, heading: Paragraph) {
  db.notices.insert(id, notice)
  db.paragraphs.insert((id, notice.heading_id), heading)
}

// The notice's id is "a".
pub fn state_with(notice: Notice, heading: Paragraph) -> State {
  var db = State {}
  insert_notice(edit db, "a", notice, heading)
  db
}
