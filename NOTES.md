# Notes

## Open questions
None.

## Rules that must always hold
1. A change of meaning outdates every translation descended from that paragraph, however many translations lie between. That includes one that's saved afterward from an old screen, which doesn't displace a current one.
2. A translation that's outdated or withdrawn is never shown to a reader again. Nor do its words go back unchanged from the form that began with it, unless the translator confirms them.
3. Once a correction with the box ticked is accepted, no reader gets the mistake, or anything made from it.
4. Each paragraph appears in the reader's highest-ranked language with a current version, or else in the original.
5. No reader is shown other phone numbers than the original has now. So a translation or a change of wording is refused if its numbers differ, by any digit of a full or local South African number or of another line that's given with it. So is a change of wording that reorders them. Nobody is refused for how an amount in rand sets off its thousands. README.md gives the limits of this rule.
6. Missing translations are listed by how many readers they would help, most first.
7. An offer is a current translation, in the form's language, of a paragraph or heading that has exactly this text. It changes nothing that readers get, and no count, until someone saves it.
8. What was written stays in a paragraph's history, in its author's name, for as long as the paragraph exists.
9. Only you can see or change which languages you ranked. The team sees counts.
10. No reader or visitor is sent anything of a notice that's off the board, open or not. No translator is sent text that was written and taken out while it was closed to them.
11. Only an editor, or a time that an editor set and nobody has since changed or cleared, puts a notice up or takes it down, and never before that time.
12. Each person may do what their row says, and what the rows above it say, and no more.

| Who | May |
|-|-|
| A visitor | Read published notices, and rank languages on their own device |
| A reader, which is anyone who joins | Keep a ranking on their account, where it counts toward the list of missing translations |
| A translator | See that list and the history of published and open notices, apart from what's for editors alone, translate them, and withdraw a wrong translation |
| An editor | Write, revise, open, close, publish, take down and delete notices, set their times, see and translate those that are closed, and see the whole history |
| An admin | See the accounts, invite and disable people, and give roles |

## Other rules
### Notices
- Buttons and menus are in English.
- A notice's heading is revised and translated like any paragraph, but can't be moved or removed.
- A notice's original language is fixed when it's created. It has up to 40 paragraphs, of up to 2,000 characters each. A translation of one can have up to 4,000.
- "New notice" begins in the editor's highest-ranked language, or else in English. "Translate this notice" leads to the viewer's highest-ranked language other than the original's, or else to the first in the list that isn't the original's.
- A notice says "Updated" once a paragraph has been added, removed or changed in meaning since it was last published, with the time of the latest. Moving one doesn't count.
- A published notice has to be taken down before it can be deleted. Taking it down keeps its translations.
- Changing the meaning back doesn't revive old translations. An editor who called a change "only wording" by mistake can save the same text again as a change of meaning.

### Opening
- A notice that's off the board is closed, until an editor opens it to translators. They then work on it as on a published one, until it's closed again or comes down. Closing keeps the translations.
- Opening, publishing and setting a time to go up are refused if the notice has changed since the editor's screen showed it. Closing it, clearing a time, or setting only the time to come down, isn't.
- An open notice is marked "Not up yet", with its time to go up if it has one, in the list of missing translations and on its worksheet. A closed one isn't in the list, even for an editor.

### Times
- An editor can give a notice that's off the board a time to go up, and any notice a time to come down, and can change or clear either. Nobody's save replaces times that they haven't seen. Revising or closing the notice keeps them, and a time doesn't open it. The desk shows each notice's times, and whether it's open.
- They're entered and shown to the minute, in South African time, whatever the device's zone. A time has to be in the future, and coming down has to be after going up.
- At its time, a notice goes up or comes down as if an editor had done it then, so "Posted", "Updated" and the board's order go by that time. That happens once, even if the editor has since been disabled.
- Times that passed while the server was stopped take effect before it answers anyone. A closed notice whose two times both passed then counts as having stayed closed.
- Publishing by hand clears the time to go up, and keeps the other. Taking down by hand clears the time to come down. One that passes while the notice is off the board is dropped, and changes nothing else.

### What's for editors alone
- A revision or a translation is for editors alone if it was written while the notice was closed, and was replaced, outdated or withdrawn before the notice was next opened or went up. So is an editor's late translation of such a version, if it's held back. All else is open to translators, including what they could see before a closing or a take-down, and every translation that readers get.
- A notice from a release before that rule doesn't show what was once on the board. So all that had been replaced, outdated or withdrawn by its latest publication is hidden, unless readers have it again because what replaced it was withdrawn. For one that was off the board at the upgrade, that's when it's next opened or goes up.
- A translator who names a hidden version as their source is told that there's no such version. A language whose translations are all hidden still shows as "Outdated" or "Withdrawn", but their form begins empty.
- In a translator's history, a translation whose source is hidden stands by itself, and each revision is compared with the last one that they can see. If it begins after hidden revisions, the first is called "As published" if the notice is on the board and went up with it, and otherwise "First shared".

### Translations
- Readers get the newest current translation in a language. If that's withdrawn because its source was, an earlier one from another source is shown again, unless it's for editors alone.
- A translation's source is the text whose tab is open when it's saved, as that was when the translator began or last caught up. Catching up moves the tab to the original if its language has no current text, and back if it has one again.
- After a save that readers get, the form opens for the next paragraph that has no current translation.
- "Is this still right?" is asked if the form still has the text that it began with, and that translation is by then outdated or withdrawn, whatever anyone has saved since. While a language has no current translation, its latest held-back text is asked about too.
- Replacing or withdrawing a current translation needs the translator to have seen it. If the one that they're editing is withdrawn meanwhile, their save is refused until they've caught up.
- Rewording a translation leaves those that were made from it current. Withdrawing it, or correcting a mistake in it, withdraws all of that language's earlier versions and everything that's made from them, then or later.
- A correction withdraws the mistake even if it's held back itself, because its source has been withdrawn meanwhile. But if readers no longer get the very translation that the translator saw, and some version in that language is neither outdated nor withdrawn, it's refused until they've caught up. One from before a change of meaning is saved as outdated, and withdraws nothing.
- The form keeps its text and its tick through a refusal and through catching up, even if the language is left with no translation. The tick then withdraws any version that was replaced while the notice was closed, and what was made from that.

### Counting readers
- Every account with a ranking counts as one reader, including the team's and those that are disabled. Visitors aren't counted.
- A missing translation helps a reader who ranks its language above every language that the paragraph is current in. Ties go to the one with more readers who can't read the paragraph at all, and then to published notices, in the board's order. Open ones follow: those due soonest, and then those with no time. Of those due together, or with no time, the last opened is first.
- The list shows up to 70 characters of each text, and cuts a longer one at a space.
- A reader "can read all of" a notice if, for the heading and each paragraph, they rank some language in which it's current.

### Offers
- A form whose language has no current translation shows its offer under "Used before", with the other notice's heading and the translator's name. It follows other people's changes. If the form's own paragraph is revised, it offers nothing until the translator has caught up.
- The two originals have to be in the same language, and their latest texts the same, character for character. A heading can match a paragraph. A translator is offered nothing from a closed notice, even if it was once on the board, but an editor is, and can open it to have it offered.
- "Use this" replaces what's in the form. What's then saved has the usual checks, is in the name of whoever saved it, and is made from the text whose tab is open.

### Phone numbers
- These count: any number of five digits or more, a three- or four-digit one that begins with 0 or 1, and a code such as \*120\*7867#, \*555# or \*555\*ID#. Dates such as 15-11-2027, times, and round quantities such as 100 or 25000, don't. The round numbers from 30000 to 49000 do, since they may be SMS lines.
- No part of an amount after the rand sign counts, with or without cents, and nor does the top of a range such as "R25 000-40 000". A phone number straight after it does.
- Spaces, hyphens, brackets, repeats and a translation's order make no difference, and +27 is the same as a leading 0. Nor does it matter how thousands are set off, so "12,050", "12 050" and "12050" are alike, though phone numbers that are listed with commas stay separate. A change of wording has to keep the order in which each number is first given.
- A full South African number is one number wherever its gaps fall, as in "0 800 60 10 11" or "(0)82 555 2345", even across line breaks, tabs and long dashes. One that begins 27 with no plus has to keep its 27. A number abroad begins with a plus or 00, with or without a gap after that.
- Three digits, a space or a hyphen, and four more are one local number, round or not, as in "555 0123" or "400-2000". They aren't if a full number begins with the four after a space.
- Digits that follow a number after a slash, with no spaces, are another line, as is each further one in "011 555 0123/4/5". They're checked, and named with the first, as in "011 555 0123/5". They have to be given that way, and not written out in full. A full, local, foreign or emergency number after a slash is a number of its own.
- A number is a link to call only if it's a full South African number that begins with 0, +27 or 0027, or a known emergency number, even in "116 Main Road". The link dials the first line alone. If two numbers could share digits, as in "082 911 2345" or "0124 082 555 2345", the first is the link, and the digits that are left over are checked too.
- Numbers are always compared with the original as it is now, and as this release reads them. So an old screen's translation with a number that has since been dropped is refused, and a saved one that no longer matches is held back as outdated until a translator mends it.
