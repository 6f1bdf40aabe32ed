# Reviews

## 8 January 2027, of fdaed91

### What was tried
- **The built server:** each role against draft, open, published and taken-down notices; a repeated save; two translators and an editor saving at once, 100 times; demoting, disabling and inviting someone who has an account; times that came while it ran, and after it was killed.
- **The page, in Chromium and in scenes:** offers and "Use this", a visitor's open notice during a revision, and reloading, changing language or closing the notice with a form half typed.
- **Text:** about 150 pairs of an original and a translation with numbers in them, markup, invisible characters, and offers for texts that nearly match.
- **Size:** 900 notices, the longest notice, and 500 of the longest translations of one paragraph. The slowest screen took 2 s, and the slowest save that was timed 0.5 s.

No bug was found in offers, times, or who may see and do what. The bugs below were all seen in the built program. Each original is in English, and each translation in Afrikaans.

### Bugs, worst first
**1. A local number can be changed or dropped unnoticed, if either half of it is round.**
- Input: "Call 400 2345." translated as "Bel 400 2346.", or "Call 555 2000." as "Bel 556 2000.", "Bel 555 3000." or just "Bel.".
- Right: refused, as "555 2345" is when it becomes "556 2345". SPEC.md refuses different numbers, and NOTES.md says that three digits, a space and four more are one local number. README.md's limits don't have this.
- Seen: each was saved as current. "400-2345" and "555-2000" go the same way. An editor could also change "555 2000" to "556 2000" as "only the wording", and Afrikaans readers went on getting 555 2000, against rule 6.

**2. The last digits of a number that's spelled with a word aren't checked.**
- Input: "Call 0800 00 SARS (7277)." translated as "Bel 0800 00 SARS (7278).", or "0860 HELP (4357)" as "0860 HELP (4358)".
- Right: refused. It's another number (SPEC.md and rule 5), and README.md's limits don't have this.
- Seen: both were saved as current. An editor's change from 7277 to 7278 passed as "only the wording", and Afrikaans readers went on getting 7277.

**3. An outdated translation can go back on the board unchanged, without "Is this still right?".**
- Input: "Drink the tap water." has the translation "Drink die kraanwater.". An editor revises it to "Do not drink the tap water.", as a change of meaning. Tom opens the Afrikaans form, which begins with the outdated text. Then either:
  - Tia saves "Drink gerus die kraanwater." from a screen that she opened before the revision, and it's held back. Tom's form shows no warning. He presses "Save translation".
  - Or Tia saves the right text, "Moenie die kraanwater drink nie.". Tom presses "Carry on from the latest", and then "Save translation".
- Right: Tom is asked first, as he is if Tia does nothing. NOTES.md lets an outdated translation be saved unchanged only "once they've confirmed that it's still right".
- Seen: he wasn't asked either time, and readers got "Drink die kraanwater.", the opposite of the notice. The second time, that replaced Tia's right translation.

**4. Some dates are taken for phone numbers, so a right translation is refused.**
- Input: "Apply by March 15 2027." translated as "Doen aansoek teen 15 Maart 2027.", or "Born before 15-11-1967." as "Gebore voor 15 November 1967." or "Gebore voor 15/11/1967.".
- Right: accepted. None has a phone number, and NOTES.md says that dates don't count.
- Seen: "The phone numbers have to match the original's. Missing: 15 2027.", and "Missing: 11-1967. Not in the original: 1967.".

**5. The same number is refused for where its spaces are.**
- Input: "\*140\*082 555 2345#" translated as "\*140\*0825552345#", "0800 428 428" as "0 800 428 428", or "SMS 31531" as "SMS 315 31".
- Right: accepted. NOTES.md says that spaces make no difference.
- Seen: each was refused as a different number.

### For the owner to decide
These follow from what README.md or NOTES.md says, or neither rules them out. Each was tried, and could hurt someone.

- **Should a swap of two numbers be caught?** "Police 10111, ambulance 10177." took "Polisie 10177, ambulans 10111.". An editor's swap of the two words passed as "only the wording", and the old translation stayed up.
- **Should a translator be warned of any other digits that differ?** All of these were accepted: "011 555 2345 or 2346" as "… of 2364", "ext 204" as "240", "011,555,2345" as "011,555,2346", "911" as "991", "SMS 50000" as "51000", "R370 135" as "R370 153", "+234 803 123 45 67" as "… 76", "Grade R 10111" as "Graad R 10112", and "011 555 2345" as "011 555 2345 6". So was "\*120\*STOP#" as "\*120\*HOU#".
- **Should withdrawing a mistake point to its copies?** After it was withdrawn in one notice, readers of the other still got it, and it was offered both to a third notice and back to the first.
- **Should a translation that was replaced ever come back?** The wrong "Drink." was replaced by "Moenie drink nie.", made from the isiZulu, without ticking "The old one was wrong". When the isiZulu was withdrawn, readers got "Drink." again, and nobody was asked.
- **Should a translation of a draft's earlier wording be checked before it goes up?** "Ask Thandi at the shelter." lost the name as "only the wording". Readers got "Vra Thandi by die skuiling.", and that's now offered to other notices too.
- **Should closing a notice clear its time to go up?** It doesn't, so a notice that an editor had just closed still went up.
- **Should every 107, 112 and 116 be a link?** "116 Main Road" and "107 Long St" dial emergency lines. "Open 0900-1200 15 March" dials 090 012 0015.
- **Should a range be checked as a phone number?** "50-250 litres" can't become "50 tot 250 liter", nor "R1 250-1 750" "R1 250 tot R1 750", nor "R86 280-172 560" "R86280-172560".
- **Should the list of missing translations be sent whole?** It was 9 MB before compression for 300 untranslated notices of eight paragraphs, and 90 MB for 900 longer ones. That's slow and costly on mobile data.

## 8 January 2027, of 2b11bdf

The code is the same as in the review above, so its bugs still stand. This one looked elsewhere.

### What was tried
- **Saved data:** upgrading from 5b22f7a and from 15c2a4c, and going back. A data file that was cut short, altered, emptied or missing, and a second server on the same folder.
- **Accounts:** joining with an invited or a taken address, inviting twice, cancelling an invitation, old reset links, two admins demoting each other at once, and restarting with other admin settings.
- **The page, in Chromium with the built server:** corrections and revisions while a colleague saves, a change behind a confirmation, the form for times, double clicks, a slow line, a 45-second outage, a session that ends mid-form, a history 181 translations deep, the list's filter and links, seven screens at a phone's width, and how much an open page downloads.
- **Text:** five full numbers and five short ones in about 340 groupings, with each digit changed in turn. About 75 other pairs of an original and a translation, and what the links in about 35 texts dial.
- **Not tried:** out/backup and the Dockerfile, since this copy of Stet lacks the tool that writes them.

No bug was found in saved data or accounts. The bugs below were all seen in the built program. Each original is in English.

### Bugs, worst first
**6. A full number can be changed, dropped or made up, if there's a space after its first digit or two.**
- Input: "Call 0 800 60 10 11." translated as "Bel 0 800 60 10 12." or just "Bel.". Or "Call us." as "Bel 0 800 60 10 11.", or "Call 08 600 10111." as "Bel 08 700 10111.".
- Right: refused. Rule 5 covers every digit of a full number, NOTES.md says that spaces and hyphens make no difference, and README.md's limits don't have this.
- Seen: each was saved as current. "0-800-60-10-11" and "08 00 60 10 11" go the same way. An editor changed the 11 to 12 as "only the wording", and Afrikaans readers went on getting the old number, against rule 6. So it went with a short line too, from "SMS 315 31." to "SMS 315 32.".
- The links are wrong as well. "08 600 10111" dials 10111, and "0 800 112 112" dials 112.

**7. A correction can leave the mistake on the board, though "The old one was wrong" is ticked.**
- Input: "Do not drink." has the wrong Afrikaans "Drink.", and the isiXhosa "Sela." was made from that. Tom edits the Afrikaans to "Moenie drink nie.", with the isiZulu's tab open, and ticks the box. Before he saves, the isiZulu is withdrawn. Also, either:
  - The Afrikaans that he's correcting is "Drink dit.", an earlier touch-up of "Drink." that was made from the isiZulu.
  - Or Tia has touched up "Drink." to "Drink dit." since he began.
- Right: "Drink." and "Sela." are withdrawn, or else his save is refused until he has caught up. NOTES.md says that a correction withdraws the mistake "even if the correction is held back itself, because its source has been withdrawn meanwhile", along with that language's earlier versions and what's made from them. It does if there was no touch-up. In the first case, NOTES.md also says that an edit of a withdrawn translation is refused.
- Seen: his save was accepted, the form closed with "Saved, but held back", and the tick did nothing. Afrikaans readers got "Drink." in the first case and "Drink dit." in the second, and isiXhosa readers got "Sela." in both. The form had said that someone else had translated it, but nothing said that the tick would be dropped.

**8. A number abroad can dial a stranger in South Africa, and its country isn't checked, if there's a space after its 00 or plus.**
- Input: "Call 00 263 (0)77 555 2345." or "Call + 263 (0)77 555 2345.", each translated with 264 for 263. Or "Call 00 263 77 555 2345." likewise.
- Right: no link, and the translation is refused, as with "00263 (0)77 555 2345". NOTES.md says that a number abroad, "with a plus or with 00, is checked but isn't a link".
- Seen: all three translations were saved as current, and the first two originals were links to 077 555 2345.

**9. A half-typed translation is lost without a word, if the translator last switched tabs or caught up.**
- Input: type "Bilisa emanti." in the siSwati form, and press "From isiZulu" to compare. Then reload, or press "Notices" and go back, or have an editor take the notice down.
- Right: the text is put back, or quoted after "You had typed". That's what happens if the tab isn't pressed, or if one more character is typed after it.
- Seen: the text was gone each time, with no message. "Carry on from the latest", after a change of wording, has the same effect as the tab.

**10. Once a notice that had a time to go up is on the board, the editor's next time is refused for no reason.**
- Input: set a time to go up, and stay on the screen until it comes, or press "Publish". Then enter a time to come down, and press "Save times". Nobody else does anything.
- Right: saved. The editor has seen the notice's times, which the screen gives as "None set", and NOTES.md says that setting only the time to come down isn't refused for a change to the notice.
- Seen: "That wasn't saved, because this has changed since you opened it." A second press saves it.

**11. A tariff is refused for its decimal comma.**
- Input: "It is R2.1875 a unit" translated as "Dit is R2,1875 per eenheid".
- Right: accepted. NOTES.md says that no part of an amount after the rand sign counts, and README.md's limits don't have this.
- Seen: "The phone numbers have to match the original's. Not in the original: 1875."

### For the owner to decide
Each was tried, and could hurt someone.

- **Should "Carry on from the latest" ever change the source by itself?** Tom typed "Natsa." from a wrong isiZulu, which was then withdrawn. Carrying on moved his tab to the English, and his unchanged words went to readers as made from that. It also moves the other way, from the English to an isiZulu that he never used.
- **Should a translator be told if an offer is withdrawn after they press "Use this"?** The offer disappeared, its words stayed in the form with no warning, and saving put them on the board.
- **Should a short number that's spelled out digit by digit be checked?** "1-1-2" took "1-1-3". So did a changed digit in 116, written in the keycap emoji that come with text from WhatsApp.
- **Should the board keep a paragraph's line breaks?** "Ward 12", with "135 homes have water" on the next line, reads "Ward 12 135 homes have water" there.
