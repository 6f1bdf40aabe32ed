// What the server saves, and the rules that it follows. Rows are held in memory, and each change is
// synced to a log on disk before the reply is sent.
import server/members
import server/private_rows { Private }
import server/saved_state
import server/store
import ../share/languages { Ranking }
import ../share/south_african_time { from_moment, Times }
import ./history_rules
import ./paragraphs { Paragraph, Stamp }
import ./roles { Role }

// A form shows the message that follows each `where`.
pub type UserName = Text
  where not it.is_blank() and it.char_count() <= 100, "Enter a name of up to 100 characters."

pub data Preference { ranking: Ranking }

pub type Stage = draft | published | taken_down

pub const max_paragraphs = 40

// A heading is a paragraph too, so it's revised and translated in the same way.
pub data Notice {
  heading_id: Text,
  body_ids: List<Text> = [],
  stage: Stage = :draft,
  stage_began: Moment,
  is_urgent: Bool = false,
  last_removal: Moment? = none,  // When a paragraph was last removed.
  opened_at: Moment? = none,  // When it was opened to translators, if it's open and off the board.
  goes_up_at: Moment? = none,
  comes_down_at: Moment? = none,
}

// Open to translators, and so not on the board yet.
pub fn Notice.is_open(self) -> Bool { @opened_at is not none }

pub fn Notice.is_with_translators(self) -> Bool { @stage is :published or @is_open() }

pub fn Notice.times(self) -> Times {
  Times { goes_up: @goes_up_at.map(from_moment), comes_down: @comes_down_at.map(from_moment) }
}

pub fn Notice.published(take self, at: Moment) -> Notice {
  // A time that has just passed off the board may not have been dropped yet.
  comes_down_at = if @comes_down_at is some(down) and down > at { some(down) } else { none }
  Notice {
    ..self,
    stage: :published,
    stage_began: at,
    opened_at: none,
    goes_up_at: none,
    comes_down_at,
  }
}

pub fn Notice.taken_down(take self, at: Moment) -> Notice {
  Notice { ..self, stage: :taken_down, stage_began: at, opened_at: none, comes_down_at: none }
}

pub fn Notice.paragraph_ids(self) -> List<Text> { [copy @heading_id] + @body_ids }

fn Notice.lists(self, id: Str) -> Bool { @heading_id == id or @body_ids.has(id) }

fn keeps_its_shape(was: Notice?, now: Notice?) -> Bool {
  later = now else return was?.stage != :published
  later.body_ids.size <= max(max_paragraphs, was?.body_ids.size else 0)
    and (was is not some(earlier) or later.heading_id == earlier.heading_id)
}

// All that the server may do to a notice: use up each time that has come, to put the notice up or
// take it down as of that time.
fn follows_its_times(was: Notice?, now: Notice?, clock: Moment) -> Bool {
  (some(earlier), some(later)) = (was, now) else return false
  is_up_due = earlier.goes_up_at is some(up) and up <= clock
  is_down_due = earlier.comes_down_at is some(down) and down <= clock
  left_in_place = Notice {
    ..earlier,
    goes_up_at: if is_up_due { none } else { earlier.goes_up_at },
    comes_down_at: if is_down_due { none } else { earlier.comes_down_at },
  }

  moved = Notice {
    ..left_in_place,
    stage: later.stage,
    stage_began: later.stage_began,
    opened_at: none,
  }

  later == left_in_place
    or (later == moved and match later.stage {
      :published => is_up_due and later.stage_began == earlier.goes_up_at
      :taken_down => is_down_due and later.stage_began == earlier.comes_down_at
      :draft => false
    })
}

// The heading is number 0.
pub spec fn Notice.id_at(self, number: Int) -> Text? {
  if number == 0 { @heading_id } else { @body_ids.get(number - 1) }
}

pub fn stamp_of(tx: saved_state.Tx) -> Stamp { Stamp { user_id: tx.user_id, at: tx.now } }

// The server does its own work in this name, which no account has. It can't use "", since that's a
// visitor's too. Taking the name needs the store's Operator, which no query or mutation is given.
pub const the_server = "(server)"

pub type State {
  // By user id. Show these to others, and not email addresses.
  pub names: store.Table<Text, UserName> = store.Table(),
  pub rankings: store.Table<Text, Private<Preference>> = store.Table(),  // by user id
  pub notices: store.Table<Text, Notice, store.InMemory, NoticeIndexes> = store.Table(),  // by id

  // By the notice's id and then the paragraph's.
  pub paragraphs: store.Table<(Text, Text), Paragraph, store.InMemory, ParagraphIndexes> =
    store.Table(),
}

pub State is store.Tables

pub data NoticeIndexes { next_time: store.Due }

pub NoticeIndexes is store.Indexes<Text, Notice> {
  // A notice that has both times goes up first.
  fn add_keys(edit self, _id: Text, notice: Notice) {
    @next_time.add(if notice.goes_up_at is none { notice.comes_down_at } else { notice.goes_up_at })
  }
}

pub data ParagraphIndexes {
  // The paragraphs that have a translation with the wrong phone numbers, by notice. The store
  // builds this afresh at each start, so it goes by how this release reads numbers.
  wrong_phones: store.Index<Text>,
  original: store.Index<Text>,  // Every paragraph, by its latest text.
}

pub ParagraphIndexes is store.Indexes<(Text, Text), Paragraph> {
  fn add_keys(edit self, key: (Text, Text), paragraph: Paragraph) {
    if not paragraph.phones_agree() { @wrong_phones.add(key.0) }
    @original.add(paragraph.original())
  }
}

pub fn State.phones_agree_in(self, notice_id: Str) -> Bool {
  claim if result {
    every id: Text {
      if @paragraphs.row((notice_id, id)) is some(paragraph) { paragraph.phones_agree() }
    }
  }

  @paragraphs.count_by(it => it.wrong_phones, notice_id) == 0
}

pub const database = saved_state.Database<State>.new()

// Users sign in with an email address that they've shown is theirs. Their session is in a cookie.
pub const store_options: saved_state.Options = saved_state.Options {
  members: members.Options {
    token_transport: :cookie,
    names: :confirmed_emails,
    // So that an admin who leaves can be removed by another. Any admin can then demote or disable
    // the rest, so say that in your README.
    top_role: Role.admin.rank(),
  },
}

pub State is saved_state.Stored {
  keeps_members = true
  keeps_jobs = true
  staff_role = Role.admin.rank()  // The lowest rank for an export that takes `Staff`.

  // This runs after every change, whichever mutation, job or sign-up made it. If a rule is broken,
  // nothing is saved. state.tests breaks each of them on purpose.
  fn rules(before: State, after: State, edit tx: saved_state.Tx) {
    // A new table won't compile until it's listed here. Give it a rule, or write `name: _`.
    State { names, rankings, notices, paragraphs } = after

    only_own_name = names.all_changes(before.names, (member_id, _, _) => member_id == tx.user_id)
    kept_names = tx.keeps_rule(
      "only an admin can set someone else's name",
      only_own_name or tx.role >= Role.admin.rank(),
    )
    proved require kept_names

    only_own_ranking = rankings.all_changes(before.rankings, (reader_id, _, row) => {
      reader_id == tx.user_id and (row is none or row?.owner == tx.user_id)
    })

    kept_only_own_ranking = tx.keeps_rule("only you can rank your languages", only_own_ranking)
    proved require kept_only_own_ranking

    is_editor = tx.role >= Role.editor.rank()
    is_server = tx.user_id == the_server
    only_on_time = notices.all_changes(
      before.notices,
      (_, was, now) => is_server and follows_its_times(was, now, tx.now),
    )
    kept_notices = tx.keeps_rule(
      "only an editor, or a time that has come, can change a notice",
      is_editor or only_on_time,
    )
    proved require kept_notices

    keeps_shape = notices.all_changes(before.notices, (_, was, now) => keeps_its_shape(was, now))
    kept_shape = tx.keeps_rule(
      "a notice keeps its heading and its limit, and isn't deleted from the board",
      keeps_shape,
    )
    proved require kept_shape

    // One missing paragraph would take the whole board down.
    lists_saved_ones = notices.all_changes(before.notices, (id, was, now) => {
      now is not some(notice)
        or ((was is not none or paragraphs.has((id, notice.heading_id)))
          and notice.body_ids.all(it => was?.lists(it) == true or paragraphs.has((id, it))))
    })

    removes_unlisted_ones = paragraphs.all_changes(before.paragraphs, (key, _, now) => {
      now is not none or notices.get(key.0)?.lists(key.1) != true
    })

    kept_whole =
      tx.keeps_rule("a notice's paragraphs exist", lists_saved_ones and removes_unlisted_ones)
    proved require kept_whole

    only_translates = paragraphs.all_changes(before.paragraphs, (key, was, now) => {
      tx.role >= Role.translator.rank()
        and notices.get(key.0)?.is_with_translators() == true
        and was?.revisions == now?.revisions
        and was?.place == now?.place
    })

    only_changes_place = paragraphs.all_changes(before.paragraphs, (key, was, now) => {
      notices.get(key.0) is some(notice)
        and history_rules.only_changes_place(was, now, notice.is_with_translators())
    })

    kept_originals = tx.keeps_rule(
      "only editors write, and translators only translate what's published or open",
      is_editor or only_translates or (is_server and only_changes_place),
    )
    proved require kept_originals

    keeps_history = paragraphs.all_changes(
      before.paragraphs,
      (_, was, now) => history_rules.keeps_history(was, now),
    )
    kept_history = tx.keeps_rule("a paragraph's history isn't rewritten", keeps_history)
    proved require kept_history

    revives_nothing = paragraphs.all_changes(
      before.paragraphs,
      (_, was, now) => history_rules.revives_nothing(was, now),
    )
    kept_held_back = tx.keeps_rule("what's held back is never shown again", revives_nothing)
    proved require kept_held_back

    is_signed = paragraphs.all_changes(
      before.paragraphs,
      (_, was, now) => history_rules.is_signed_by(tx.user_id, was, now),
    )
    kept_signed = tx.keeps_rule("nobody writes in someone else's name", is_signed)
    proved require kept_signed

    keeps_phones = paragraphs.all_changes(
      before.paragraphs,
      (_, was, now) => history_rules.keeps_phones(was, now),
    )
    kept_phones =
      tx.keeps_rule("a current translation has the original's phone numbers", keeps_phones)
    proved require kept_phones

    keeps_order = paragraphs.all_changes(
      before.paragraphs,
      (_, was, now) => history_rules.rewords_no_phones(was, now),
    )
    kept_order = tx.keeps_rule("a change of wording keeps the phone numbers in order", keeps_order)
    proved require kept_order
  }
}
