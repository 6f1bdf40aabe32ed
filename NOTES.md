# Notes

## Open questions
None.

## Rules that must always hold
1. A change of meaning outdates every translation descended from that paragraph, however many translations lie between.
2. A translation that's saved afterward from an old screen is outdated too, and doesn't displace a current one.
3. A translation that's outdated or withdrawn is never shown to a reader again.
4. Each paragraph appears in the reader's highest-ranked language with a current version, or else in the original.
5. A translation whose phone numbers differ from the original's is refused. So is a translation, or a change of wording, that alters any digit of a full or local South African number, or of another line that's given with it, apart from the limits in README.md.
6. No reader is shown other phone numbers than the original has now. So an editor can't call a change of number "only wording". Nor is putting a paragraph's phone numbers in another order ever "only wording".
7. Missing translations are listed by how many readers they would help, most first.
8. What was written stays in a paragraph's history, in its author's name, for as long as the paragraph exists.
9. Only you can see or change which languages you ranked. The team sees counts.
10. Nobody is refused for how an amount in rand sets off its thousands, apart from the limits in README.md.
11. A translator is never sent text that was written and taken out while a notice was closed to them.
12. Only an editor, or a time that an editor set and nobody has since changed or cleared, puts a notice up or takes it down, and never before that time.
13. No reader or visitor is sent anything of a notice that's off the board, open or not.
14. Each person may do what their row says, and what the rows above it say, and no more.

| Who | May |
|-|-|
| A visitor | Read published notices, and rank languages on their own device |
| A reader, which is anyone who joins | Keep a ranking on their account, where it counts toward the list of missing translations |
| A translator | See that list and the history of published and open notices, apart from what's for editors alone, translate them, and withdraw a wrong translation |
| An editor | Write, revise, open, close, publish, take down and delete notices, set their times, see and translate those that are closed, and see the whole history |
| An admin | See the accounts, invite and disable people, and give roles |

15. An offer is a current translation, in the form's language, of a paragraph or heading that has exactly this text.
16. An offer changes nothing that readers get, and no count, until someone saves it.
17. An outdated or withdrawn translation never goes back to readers unchanged from the form that began with it, unless the translator confirms it.
18. Once a correction with the box ticked is accepted, no reader gets the mistake, or anything made from it.

## Other rules
### Languages
- The languages are South Africa's eleven written official ones. Buttons and menus are in English.

### Notices
- A notice's heading is revised and translated like any paragraph, but can't be moved or removed.
- A notice's original language is fixed when it's created. It has up to 40 paragraphs, of up to 2,000 characters each. A translation of one can have up to 4,000.
- The board lists urgent notices first, and then the most recently published.
- A notice says "Updated" once a paragraph has been added, removed or changed in meaning since it was last published, with the time of the latest. Moving one doesn't count. A removal that an earlier release saved left no time, and isn't marked.
- In the board's list of notices, a line break within a paragraph shows as a space.
- A published notice has to be taken down before it can be deleted. Taking it down keeps its translations.
- Changing the meaning back doesn't revive old translations. A translator can save one again unchanged, once they've confirmed that it's still right.
- An editor who called a change "only wording" by mistake can save the same text again as a change of meaning.

### Opening
- An editor can open a notice that's off the board to translators, and close it again. While it's open, they work on it as on a published one. Closing keeps the translations, and translators are then refused as if it didn't exist.
- Opening is refused if the notice has changed since the editor's screen showed it, just as publishing is. Closing isn't.
- New drafts, those that an earlier release saved, and notices that come down are closed.
- An open notice's missing translations are in the list, marked "Not up yet", with its time to go up if it has one. A closed one's aren't, even for an editor. The screen on which an open notice is translated has the same mark and time.
- The editor's screen says "N of M readers can read all of it". M is the readers that the list counts. N is those who, for the heading and each paragraph, rank some language in which it's current.

### Times
- An editor can give a notice that's off the board a time to go up, and any notice a time to come down, and can change or clear either. Later revisions keep them, as does closing the notice, and a time doesn't open it. The desk shows each notice's times, and whether it's open.
- They're entered and shown to the minute, in South African time, whatever the device's zone.
- A time has to be in the future, and coming down has to be after going up.
- Setting a time to go up is refused if the notice has changed since the editor's screen showed it. Clearing it, or setting only the time to come down, isn't. Nobody's save replaces times that they haven't seen.
- At its time, a notice goes up as if an editor had published it then, so "Posted", "Updated" and the board's order go by that time. It comes down as if it were taken down.
- Each happens once, within ten seconds, even if the editor has since been disabled. Times that passed while the server was stopped take effect before it answers anyone.
- A closed notice whose two times both passed while the server was stopped counts as having stayed closed. So what's taken out of it afterward is for editors alone.
- Publishing by hand clears the time to go up, and keeps the other. Taking down by hand clears the time to come down. One that passes while the notice is off the board is dropped, and changes nothing else.

### What's for editors alone
- A revision or a translation is for editors alone if it was written while the notice was closed, and was replaced, outdated or withdrawn before the notice was next opened or went up. All else is open to translators, including what they could see before a closing or a take-down, and every translation that readers get.
- An editor's late translation of such a version is for editors alone too, if it's held back.
- A notice that an earlier release saved doesn't show what was once on the board. So all that had been replaced, outdated or withdrawn by its latest publication is hidden, unless readers have it again because what replaced it was withdrawn. For one that was off the board at the upgrade, that's when it's next opened or goes up, since even a saved take-down doesn't prove that readers ever had it.
- A translator who names such a version as their source is told that there's no such version.
- In a translator's history, a translation whose source is hidden stands by itself, and each revision is compared with the last one that they can see.
- If a translator's history begins after hidden revisions, the first is called "As published" if the notice is on the board and went up with it, and otherwise "First shared".
- A language whose translations are all hidden still shows as "Outdated" or "Withdrawn", but the translator's form begins empty.

### Translations
- Readers get the newest current translation in a language. If that's withdrawn because its source was, an earlier one from another source is shown again, unless it's for editors alone.
- A translation's source is the text whose tab is open when it's saved, as that was when the translator began or last caught up. Catching up moves the tab to the original if its language has no current text, and back if it has one again.
- An old screen's translation with a number that the original has since dropped is refused, and not saved as outdated.
- "Is this still right?" is asked if the form still has the text that it began with, and that translation is by then outdated or withdrawn, whatever anyone has saved since. One that was only reworded isn't asked about. While a language has no current translation, its latest held-back text is asked about too.
- Replacing a current translation needs the translator to have seen it. If the one that they're editing is withdrawn meanwhile, their save is refused until they've caught up.
- Rewording a translation leaves those that were made from it current. Withdrawing it, or correcting a mistake in it, withdraws all of that language's earlier versions and everything that's made from them, then or later.
- A correction withdraws the mistaken translation even if the correction is held back itself, because its source has been withdrawn meanwhile. But if readers no longer get the very translation that the translator saw, and some version in that language is still current, it's refused until they've caught up. The form keeps the text and the tick.
- A tick stays in sight after catching up, even if the language is left with no translation. It then withdraws any version that was replaced in a draft, and what was made from that.
- A correction from before a change of meaning is saved as outdated, and withdraws nothing.
- A missing translation helps a reader who ranks its language above every language that the paragraph is current in. Ties go to the one with more readers who can't read the paragraph at all, and then to published notices, in the board's order. Open ones follow: those due soonest, and then those with no time. Of those due together, or with no time, the last opened is first.
- Every account with a ranking counts as one reader, including the team's and those that are disabled. Visitors aren't counted.

### Offers
- The form for a paragraph or heading that has no current translation in its language, whether it's missing, outdated or withdrawn, offers one from another notice under "Used before". It gives that notice's heading and the translator's name.
- Two texts match if their originals are in the same language, and their latest texts are the same, character for character. A heading can match a paragraph. A notice's own paragraphs don't match each other.
- Of the matches' current translations, in the notices that the viewer may see, only the one that was saved last is offered.
- A translator isn't offered one from a notice that's closed, even if it was once on the board. An editor is.
- An open form's offer follows other people's changes. If its own paragraph is revised, it offers nothing until the translator has caught up or opened it again. If it's withdrawn after "Use this", its words stay in the form, with no warning.
- "Use this" replaces what's in the form, and saves nothing. What's then saved has the usual checks, is in the name of whoever saved it, and is made from the text whose tab is open. Revising, withdrawing or deleting either of the two leaves the other as it is.

### Phone numbers
- These count: any number of five digits or more, a three- or four-digit one that begins with 0 or 1, and a code such as \*120\*7867#, \*555# or \*555\*ID#. Dates such as 15-11-2027, amounts in rand and round quantities, such as 100 or 25000, don't.
- The round numbers from 30000 to 49000 do count, however their thousands are set off, since they may be SMS lines. They aren't links. The top of a range in rand, as in "R25 000-40 000", isn't one.
- Digits that follow a number after a slash, with no spaces, are another line, as is each further one in "011 555 0123/4/5". They're checked like any number, and named with the first, as in "011 555 0123/5". They have to be given that way, and not written out in full. A whole number after a slash is a number of its own.
- No part of an amount after the rand sign counts, however its thousands are set off, and with or without cents. A phone number straight after it does. README.md gives the limits.
- A quantity is one number however its thousands are set off, so "12,050", "12 050" and "12050" are alike. Phone numbers that are listed with commas stay separate.
- Three digits, a space or a hyphen, and four more are one local number, round or not, as in "555 0123" or "400-2000", also after a slash. They aren't if a full number begins with the four after a space, or if the three are part of an amount in rand.
- If two numbers could share digits, as in "082 911 2345" or "0124 082 555 2345", the first is the link, and the digits that are left over are checked too.
- Each release checks the saved translations again. One that passed before, and has the wrong numbers as they're read now, is held back as outdated until a translator mends it.
- Spaces, hyphens, brackets and repeats make no difference, and +27 is the same as a leading 0.
- A translation may give the numbers in any order. A change of wording has to keep the order in which each is first given, or the form refuses it, as it does a changed number. Revisions that were saved before that rule stay as they are.
- A full South African number is the same number, and one link, wherever its spaces or hyphens fall, as in "0 800 60 10 11" or "08 600 10111". Dates and times, as in "05-03-2027 08:00", don't make one up.
- A full number can also be broken by line breaks, tabs, long dashes or any amount of space, and can begin "(0)82". One that begins 27 with no plus is checked whole, but isn't a link, and has to keep its 27.
- A number is a link to call only if it's a full South African number, with or without +27, or a known emergency number, even in "116 Main Road". The link dials the first line alone. A number abroad, with a plus or with 00, is checked but isn't a link. A gap after the plus or the 00 makes no difference.
