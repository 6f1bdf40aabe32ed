# Reviews

## 8 January 2027, of fdaed91

### What was tried
- **The built server:** each role against draft, open, published and taken-down notices; a repeated save; two translators and an editor saving at once, 100 times; demoting, disabling and inviting someone who has an account; times that came while it ran, and after it was killed.
- **The page, in Chromium and in scenes:** offers and "Use this", a visitor's open notice during a revision, and reloading, changing language or closing the notice with a form half typed.
- **Text:** about 150 pairs of an original and a translation with numbers in them, markup, invisible characters, and offers for texts that nearly match.
- **Size:** 900 notices, the longest notice, and 500 of the longest translations of one paragraph. The slowest screen took 2 s, and the slowest save that was timed 0.5 s.

No bug was found in offers, times, or who may see and do what. The bugs below were all seen in the built program. Each original is in English, and each translation in Afrikaans.

### Bugs, worst first
**1. A local number can be changed or dropped unnoticed, if either half of it is round.**
- Input: "Call 400 2345." translated as "Bel 400 2346.", or "Call 555 2000." as "Bel 556 2000.", "Bel 555 3000." or just "Bel.".
- Right: refused, as "555 2345" is when it becomes "556 2345". SPEC.md refuses different numbers, and NOTES.md says that three digits, a space and four more are one local number. README.md's limits don't have this.
- Seen: each was saved as current. "400-2345" and "555-2000" go the same way. An editor could also change "555 2000" to "556 2000" as "only the wording", and Afrikaans readers went on getting 555 2000, against rule 6.

**2. The last digits of a number that's spelled with a word aren't checked.**
- Input: "Call 0800 00 SARS (7277)." translated as "Bel 0800 00 SARS (7278).", or "0860 HELP (4357)" as "0860 HELP (4358)".
- Right: refused. It's another number (SPEC.md and rule 5), and README.md's limits don't have this.
- Seen: both were saved as current. An editor's change from 7277 to 7278 passed as "only the wording", and Afrikaans readers went on getting 7277.

**3. An outdated translation can go back on the board unchanged, without "Is this still right?".**
- Input: "Drink the tap water." has the translation "Drink die kraanwater.". An editor revises it to "Do not drink the tap water.", as a change of meaning. Tom opens the Afrikaans form, which begins with the outdated text. Then either:
  - Tia saves "Drink gerus die kraanwater." from a screen that she opened before the revision, and it's held back. Tom's form shows no warning. He presses "Save translation".
  - Or Tia saves the right text, "Moenie die kraanwater drink nie.". Tom presses "Carry on from the latest", and then "Save translation".
- Right: Tom is asked first, as he is if Tia does nothing. NOTES.md lets an outdated translation be saved unchanged only "once they've confirmed that it's still right".
- Seen: he wasn't asked either time, and readers got "Drink die kraanwater.", the opposite of the notice. The second time, that replaced Tia's right translation.

**4. Some dates are taken for phone numbers, so a right translation is refused.**
- Input: "Apply by March 15 2027." translated as "Doen aansoek teen 15 Maart 2027.", or "Born before 15-11-1967." as "Gebore voor 15 November 1967." or "Gebore voor 15/11/1967.".
- Right: accepted. None has a phone number, and NOTES.md says that dates don't count.
- Seen: "The phone numbers have to match the original's. Missing: 15 2027.", and "Missing: 11-1967. Not in the original: 1967.".

**5. The same number is refused for where its spaces are.**
- Input: "\*140\*082 555 2345#" translated as "\*140\*0825552345#", "0800 428 428" as "0 800 428 428", or "SMS 31531" as "SMS 315 31".
- Right: accepted. NOTES.md says that spaces make no difference.
- Seen: each was refused as a different number.

### For the owner to decide
These follow from what README.md or NOTES.md says, or neither rules them out. Each was tried, and could hurt someone.

- **Should a swap of two numbers be caught?** "Police 10111, ambulance 10177." took "Polisie 10177, ambulans 10111.". An editor's swap of the two words passed as "only the wording", and the old translation stayed up.
- **Should a translator be warned of any other digits that differ?** All of these were accepted: "011 555 2345 or 2346" as "… of 2364", "ext 204" as "240", "011,555,2345" as "011,555,2346", "911" as "991", "SMS 50000" as "51000", "R370 135" as "R370 153", "+234 803 123 45 67" as "… 76", "Grade R 10111" as "Graad R 10112", and "011 555 2345" as "011 555 2345 6". So was "\*120\*STOP#" as "\*120\*HOU#".
- **Should withdrawing a mistake point to its copies?** After it was withdrawn in one notice, readers of the other still got it, and it was offered both to a third notice and back to the first.
- **Should a translation that was replaced ever come back?** The wrong "Drink." was replaced by "Moenie drink nie.", made from the isiZulu, without ticking "The old one was wrong". When the isiZulu was withdrawn, readers got "Drink." again, and nobody was asked.
- **Should a translation of a draft's earlier wording be checked before it goes up?** "Ask Thandi at the shelter." lost the name as "only the wording". Readers got "Vra Thandi by die skuiling.", and that's now offered to other notices too.
- **Should closing a notice clear its time to go up?** It doesn't, so a notice that an editor had just closed still went up.
- **Should every 107, 112 and 116 be a link?** "116 Main Road" and "107 Long St" dial emergency lines. "Open 0900-1200 15 March" dials 090 012 0015.
- **Should a range be checked as a phone number?** "50-250 litres" can't become "50 tot 250 liter", nor "R1 250-1 750" "R1 250 tot R1 750", nor "R86 280-172 560" "R86280-172560".
- **Should the list of missing translations be sent whole?** It was 9 MB before compression for 300 untranslated notices of eight paragraphs, and 90 MB for 900 longer ones. That's slow and costly on mobile data.
