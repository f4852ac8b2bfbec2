# Notes

## Open questions
None.

## What must always hold
1. My spelling comes back exactly as I submitted it, and no hyphen is added to a compound.
2. Every finding points to the letters involved, which are my own, also inside a compound.
3. No reading has a word that no manuscript has in that place, and no manuscript is credited with another's word.
4. Readings that fit equally well stay tied, and a better fit always ranks higher. No reading is dropped unless I ask for `best_mixtures`. Then only mixtures are left out, and each fits worse than every mixture that's listed, so no tie is cut.
5. `best_mixtures` changes no listed reading's rank or findings, and the listed readings and `mixtures_left_out` add up to all of the stanza's readings.
6. A reading is said to break a rule exactly when the scansion shown breaks that rule as the scholar stored it. That scansion is one that the scholar allows, and no allowed scansion has fewer breaches.
7. Allowing more resolution or elision never gives a reading more breaches.
8. When a scholar has listed the consonants, no reading is ranked on a letter or sign that the rules don't know, or on one of README.md's marks of lost text. No other letter or sign gets a stanza refused.
9. No manuscript is ranked on a pair of lines that it lacks.
10. The three checks for room never refuse a meter that some pair of lines could keep.
11. A verdict names the scholar's rule set that produced it, and neither the verdict nor that revision of the rules changes afterward.
12. Nobody else can change my rule sets, or see or change my verdicts.
13. A closed account's name never passes to anyone else.
14. When there's a join code, nobody joins without it. The code is never logged or sent back.
15. A request with a query parameter that its route doesn't take is refused, and changes nothing.

## Other rules
### Letters and words
- Whether or not the consonants are listed, README.md's word dividers part words, and a compound's parts too. Other marks that aren't refused are kept but silent, even between a letter and its accent. Private-use characters are letters.
- Where the consonants are listed, a letter that's only part of a longer spelling, as q is of qu, is unknown elsewhere, and so is an accent with no letter before it. A cluster, a long sound or a compound may have a letter that the consonants leave out, and that doesn't make the letter known.
- Brackets and quotation marks are those that Unicode classes so. A low quotation mark such as „ isn't a bracket.
- The two brackets that mark lost text needn't match, so `[-)` is refused. If they hold another such mark or an unknown sign, as `[...]` does, that is what's quoted. Two full stops mark lost text unless something visible parts them.
- A word without a listed vowel has no syllable. It's still a word, so the vowel before it isn't elided.
- A listed unstressed word is unstressed in any equivalent spelling.
- Length counts sounds and not letters, so where th is a spelling of þ, it's one consonant. A syllable's length doesn't depend on the next word's consonants.
- A compound's cut may fall inside what would be one sound, so `sva-ungr` cuts the au of svaungr. Unknown letters are looked for after the cut. If one entry fits a word in several ways, the earlier parts are as long as they can be.

### Breaches and ranks
- Each listed position is a rule of its own, even if two name one syllable, as 5 and -2 do in a line of six. A line that's too short to have a position breaks that rule.
- A rhyme's consonants end with its word. A syllable with none rhymes only with another that has none.
- Further staves in the even line, besides the head stave, break nothing.
- A breach that has no syllable to point to has the whole line as its span, which is empty if a manuscript omits the line.
- Manuscripts that agree throughout share one reading. Their names are compared exactly, and so are readings, so two that differ only in spelling are ranked separately.
- No rule weighs more than another, and the number of manuscripts behind a reading doesn't count. A line that's one syllable too long fits no better than one that's ten too long.
- Tied readings are listed in the order of the stanza's manuscripts, and then mixtures, which says nothing about their merit.

### Refusals
- A stanza is refused first for being malformed, then for too many mixtures, and then for unknown letters or lost text. A missing pair of lines is the last way of being malformed that's looked for. Any letter supplies a pair, even a lone consonant or one that the rules don't list.
- Toward the limit of six, a syllable that could be either resolved or elided counts once. A reading that also has a line of over 32 syllables is refused for that.
- A `best_mixtures` that isn't a 64-bit whole number, such as 1.5, gets 400 `bad_request`. Null counts as absent.
- A rule set is refused for a slip in any of its meters, such as a repeated position, before it's refused for lack of room.
- An unknown query parameter is refused even if it has no value, and the first one is named. That comes after a stranger's 401, and before the id, the body or the join code is looked at. `/healthz` ignores its query.
- A withdrawal's body may be blank, `{}` or `null`. One that can't be read gets 400, and withdraws nothing.
- The join code is checked before the name and the password, so even a malformed body without it gets 403. Spaces at its ends are part of it.

### Members and their data
- Any member can apply any scholar's rule set. A meter's name, or a scholar's, is matched without regard to case or to how its accents are encoded.
- Verdicts outlast the rule set that they cite, and keep its scholar's name.
- Closing an account deletes its verdicts and its rule sets. The rule sets go just after the reply, so for a moment they can still be read and applied.
- It's no secret that the server is in use. Members share one store, so what others have saved can shift a write's time by milliseconds, and everyone's writes get 507 once memory or the disk is nearly full.

### Retries and interruptions
- A write to a rule set or a verdict that repeats an `idempotency-key` header within a day gets the first response, whatever has become of the rule set. If that was a verdict that has since been deleted, it gets 409 `already_done`. The query, and a rule set's body, are checked first, so a repeat gets 400 if only an earlier version accepted them.
- Accounts' routes don't replay a response. A repeated join gets 409 `taken`, a login a new token, and a logout 401.
- A verdict that's deleted while it's being sent is cut off, short of its `content-length`. So is one whose reader has logged out, within 30 seconds.
- A stanza is judged and saved even if its client hangs up. A server that's told to stop first deals with those that are waiting, which can take up to 30 seconds.
