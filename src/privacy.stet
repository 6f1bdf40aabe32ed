// Proves that a notice which isn't published can't be told from one that doesn't exist, by anyone
// below an editor, apart from translators while it's open to them. Nothing calls this code.
import calls { CallError, Edit, Seen }
import error
import server/backend { Tx, User }
import ../share/languages { Language, Ranking }
import ../share/south_african_time { Times }
import ./board
import ./desk { Outline }
import ./history
import ./offers
import ./paragraphs { TranslatedWording, Version, Wording }
import ./revising { Change, Original }
import ./roles { Role }
import ./scheduling
import ./state { State }
import ./translating { Basis }
import ./worksheets

// Every export that names a notice, with its other arguments. Add a case for each new one.
pub type Request =
  | read(Ranking)
  | worksheet(Language)
  | history(paragraph_id: Text)
  | offer(paragraph_id: Text, shown: Version, language: Language)
  | manuscript
  | outline
  | reach
  | translate(paragraph_id: Text, basis: Basis, text: TranslatedWording, corrects_mistake: Bool)
  | withdraw(paragraph_id: Text, language: Language, seen: Seen<Version?>)
  | revise(paragraph_id: Text, text: Edit<Wording>, change: Change)
  | add(Wording)
  | remove(Seen<Original>)
  | move(paragraph_id: Text, before: Text?)
  | set_urgent(Bool)
  | open(Seen<Outline>)
  | close
  | set_times(Seen<Outline>, Edit<Times>)
  | publish(Seen<Outline>)
  | take_down(Seen<Outline>)
  | delete(Seen<Outline>)

// It's refused just as it would be by a server with no data, so the reply depends on none.
pub fn unpublished_looks_missing(
  edit db: State,
  edit tx: Tx,
  user: User,
  id: Text,
  request: Request,
) -> ProofOnly<Bool> fails nothing {
  claim result

  (rank, saved) = (max(user.role, tx.role), db.notices.get(id))
  is_open_to_them = rank >= Role.translator.rank() and saved?.opened_at is not none
  if rank >= Role.editor.rank() or is_open_to_them or saved?.stage == :published {
    return proof_only(true)
  }

  var empty = State {}
  refusal = refusal_of(edit db, edit tx, user, id, request)

  // allow(lost-edit): a refused request changes nothing
  if_missing = refusal_of(edit empty, edit tx, user, id, request)
  proof_only(refusal is not none and identical(refusal, if_missing))
}

type Refusal = told(CallError) | other(error.Error)

fn refusal_of(edit db: State, edit tx: Tx, user: User, id: Text, request: Request) -> Refusal? {
  send(edit db, edit tx, user, id, request) catch refusal {
    return match refusal {
      CallError(told) => Refusal.told(told)
      error.Error(other) => Refusal.other(other)
    }
  }

  none
}

fn send(edit db: State, edit tx: Tx, user: User, id: Text, request: Request) {
  match request {
    :read(ranking) => _ = board.notice(db, id, ranking)
    :worksheet(language) => _ = worksheets.open(user, db, id, language)
    :history(paragraph_id) => _ = history.of_paragraph(user, db, id, paragraph_id)
    :offer(paragraph_id, shown, language) =>
      _ = offers.find(user, db, id, paragraph_id, shown, language)
    :manuscript => _ = revising.manuscript(user, db, id)
    :outline => _ = desk.outline(user, db, id)
    :reach => _ = desk.reach(user, db, id)
    :translate(paragraph_id, basis, text, corrects_mistake) =>
      _ = translating.save(edit db, edit tx, id, paragraph_id, basis, text, corrects_mistake)
    :withdraw(paragraph_id, language, seen) =>
      translating.withdraw(edit db, edit tx, id, paragraph_id, language, seen)
    :revise(paragraph_id, text, change) =>
      _ = revising.revise(edit db, edit tx, id, paragraph_id, text, change)
    :add(text) => revising.add(edit db, edit tx, id, text)
    :remove(seen) => revising.remove(edit db, edit tx, id, seen)
    :move(paragraph_id, before) => revising.move(edit db, edit tx, id, paragraph_id, before)
    :set_urgent(is_urgent) => desk.set_urgent(edit db, edit tx, id, is_urgent)
    :open(seen) => desk.open(edit db, edit tx, seen)
    :close => desk.close(edit db, edit tx, id)
    :set_times(seen, times) => _ = scheduling.set_times(edit db, edit tx, seen, times)
    :publish(seen) => desk.publish(edit db, edit tx, seen)
    :take_down(seen) => desk.take_down(edit db, edit tx, seen)
    :delete(seen) => desk.delete(edit db, edit tx, seen)
  }
}
