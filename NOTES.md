# Notes

## Open questions
None.

## What must always hold
1. My spelling comes back exactly as I submitted it, and no hyphen is added to a compound.
2. Every finding points to the letters involved, which are my own, also inside a compound.
3. No reading has a word that no manuscript has in that place, and no manuscript is credited with another's word.
4. Readings that fit equally well stay tied, a better fit always ranks higher, and no reading is dropped, except the worse mixtures when I ask for only the best.
5. A reading is said to break a rule exactly when it breaks that rule as the scholar stored it.
6. A verdict names the scholar's rule set that produced it, and neither the verdict nor that revision of the rules changes afterward.
7. Nobody else can change my rule sets, or see or change my verdicts.
8. When a scholar has listed the consonants, no reading is ranked on a letter or sign that the rules don't know, and no stanza is refused for one that they do. A mark of lost text is a sign that they don't know.
9. A closed account's name never passes to anyone else.
10. When there's a join code, nobody joins without it. The code is never logged or sent back.
11. Every reading gets its best hearing: the scansion shown is one that the scholar allows, its breaches are exactly those listed, and no allowed scansion has fewer.
12. Allowing more resolution or elision never gives a reading more breaches.
13. Every manuscript's reading is listed, and a mixture that's left out fits worse than every mixture that's listed.
14. Each listed reading has exactly the rank and findings that it has without `best_mixtures`.
15. The listed readings and `mixtures_left_out` add up to all of the stanza's readings.
16. A request with a query parameter that its route doesn't take is refused, and changes nothing.
17. When a scholar has listed the consonants, no manuscript is ranked on a piece or variant that has one of README.md's marks of lost text.
18. No manuscript is ranked on a pair of lines that it lacks.
19. The three checks for room never refuse a meter that some pair of lines could keep.
20. `best_mixtures` never cuts a tie: every mixture that ties with the last one asked for is listed too.

## Other rules
- A reading is a manuscript's text of the whole stanza. Manuscripts that agree throughout share one, and a mixture of their variants names no manuscript.
- Readings fit equally well if they have the same number of breaches. No rule weighs more than another, and neither a reading's uncounted syllables nor the number of manuscripts behind it count. So a line that's one syllable too long fits no better than one that's ten too long.
- Any member can read and apply any scholar's rule set. A stanza and its verdict are seen only by the researcher who submitted it.
- It's no secret that the server is in use. Members share one store, so what others have saved can shift a write's time by milliseconds, and everyone's writes get 507 once memory or the disk is nearly full.
- Withdrawing a rule set removes all of its revisions at once. Closing its scholar's account removes them just after the reply, so for a moment they can still be read and applied.
- A withdrawal's body may be blank, `{}` or `null`. One that can't be read gets 400, and withdraws nothing.
- An unknown query parameter is refused even if it has no value, and the first one is named. That comes after a stranger's 401, and before the id, the body or the join code is looked at. `/healthz` ignores its query.
- The join code is checked before the name and the password, so even a malformed body without it gets 403. Spaces at its ends are part of it.
- A name that an earlier version freed, when its account was closed, is still free.
- Words are divided by spaces, dashes, hyphens and `, ; : . ! ? / ·`. Other marks that aren't refused, such as brackets and apostrophes, are kept but silent, even between a letter and its accent. Private-use characters are letters.
- Where the consonants are listed, a letter that's only part of a longer spelling, as q is of qu, is unknown elsewhere, and so is an accent with no letter before it. Brackets and quotation marks are those that Unicode classes so. A low quotation mark such as „ isn't a bracket.
- The two brackets that mark lost text needn't match, so `[-)` is refused. If they hold another such mark or an unknown sign, as `[...]` does, that is what's quoted. Two full stops mark lost text unless something visible parts them.
- A stanza is refused first for being malformed, then for too many mixtures, and then for unknown letters or lost text. A missing pair of lines is the last way of being malformed that's looked for. Any letter supplies a pair, even a lone consonant or one that the rules don't list.
- A word without a listed vowel has no syllable. It's still a word, so the vowel before it isn't elided.
- A listed unstressed word is unstressed wherever it stands, even as part of a hyphenated or listed compound, and in any equivalent spelling.
- Length counts sounds and not letters, so where th is a spelling of þ, it's one consonant. A syllable's length doesn't depend on the next word's consonants.
- A long sound is spelled with letters and accents alone, so `a:` is refused. Like a cluster, a long sound or a compound may have a letter that the consonants leave out, and that doesn't make the letter known.
- A compound's parts are divided as words are, so a space does as well as a hyphen.
- A compound's cut may fall inside what would be one sound, so `sva-ungr` cuts the au of svaungr. Unknown letters are looked for after the cut. If one entry fits a word in several ways, the earlier parts are as long as they can be.
- Toward the limit of six, a syllable that could be either resolved or elided counts once, and an elidable word that is the line's first syllable doesn't count. A reading that also has a line of over 32 syllables is refused for that.
- Each listed position is a rule of its own, even if two name one syllable, as 5 and -2 do in a line of six.
- A line that's too short to have a position breaks the rule about that position.
- A meter's name, or a scholar's, is matched without regard to case or to how its accents are encoded.
- A rhyme's consonants end with its word. A syllable with none rhymes only with another that has none.
- Too many props break the rule of alliteration, as too few do. Further staves in the even line break nothing.
- Tied readings are listed in the order of the stanza's manuscripts, and then mixtures, which says nothing about their merit.
- A `best_mixtures` that isn't a 64-bit whole number, such as 1.5, gets 400 `bad_request`, as a value of the wrong type does in any field. Null counts as absent.
- Verdicts outlast the rule set that they cite, and keep its scholar's name and the rules that were applied. Closing an account deletes its own verdicts.
- A verdict that's deleted while it's being sent is cut off, short of its `content-length`. So is one whose reader has logged out, within 30 seconds.
- A breach that has no syllable to point to has the whole line as its span, which is empty if a manuscript omits the line.
- Manuscripts' names are compared exactly, and so are readings. Two that differ only in spelling are ranked separately.
- A write to a rule set or a verdict that repeats an `idempotency-key` header within a day gets the first response, whatever has become of the rule set. If that was a verdict that has since been deleted, it gets 409 `already_done`. The query, and a rule set's body, are checked first, so a repeat gets 400 if only an earlier version accepted them.
- Accounts' routes don't replay a response. A repeated join gets 409 `taken`, a login a new token, and a logout 401.
- A stanza is judged and saved even if its client hangs up. A server that's told to stop first deals with those that are waiting, which can take up to 30 seconds.
