# Reviews

## 2027-01-08, at 9c0c5c4
**No bug found.**

### What I tried
All of it ran against the built server.

- **Verdicts.** 1,200 random meters and couplets, with 5,781 listed readings, against a model of my own of the rules in README.md and NOTES.md. They mixed compounds, equivalents of several letters, brackets, decomposed accents, omissions, resolution, elision and `best_mixtures`. Every rank, broken rule, scansion, rhyme and syllable's span agreed.
- **Odd input.** About 40 odd spellings, unknown and repeated fields, and numbers at the ends of their ranges.
- **The limits.** A verdict just under the limit on findings takes 0.3 s. Seven of those fill the quota, and come back byte for byte after a kill. The 1,001st revision is refused.
- **Strangers, repeats and restarts.** Another member's verdicts and rule sets, join codes, closed names, and a key reused for another request. 2,400 writes were each sent twice at once, through five kills, and none was lost or saved twice. Paging while deleting missed nothing.
- **The data.** A journal that's cut short or missing stops the server from starting, as does a folder that another server is using. A linked folder opens.

### For the owner to decide
I saw each of these gaps. They follow from README.md or NOTES.md, but could hurt a user. The worst is first. Unless it says otherwise, a case uses the sample rules and dróttkvætt, with `Þél høggr stórt fyr stáli / stafnkvígs á veg jafnan`, which has no breach.

1. **Some marks of lost or doubtful text change a rank with no warning, even where the consonants are listed.** `st[...]li` is refused, but `st[.]li`, `st[. . .]li`, `st[---]li` and `st[?]li` are heard as two words, and get six breaches. `stá(?)li` gets two. Damage can also win: `[---] stáli` ranks first, ahead of a manuscript that has `mér stáli`. Should these be refused too?
2. **So does a diphthong that the scholar didn't list.** `steyli` has no breach, and `støyli` has four, since ø and y are each known. Without `consonants`, `stꜳli` gets four as well. Should the sample list øy, and should new rule sets need `consonants`?
3. **`best_mixtures` may save nothing.** Eight lines with ten variants such as jǫtunn/jötunn and of/um, with `"best_mixtures": 1`, list all 1,024 readings in 7.7 MB, as in the ticket's complaint. And 18 lines with ten variants get 422 with 1, as they do without it. The tie is NOTES.md's open question.
4. **A stranger can take a name that looks like a scholar's.** After Ann closed her account, `Аnn` with a Cyrillic А could join. So could `Finnur Jónsson` with two spaces, beside the member with one. A citation shows the scholar by name alone.
5. **A hyphen can take the stress from a word.** After `út með éla meitli`, the line `af-reks jǫtunn vandar` breaks the rule of alliteration and `afreks jǫtunn vandar` doesn't, since af is a listed unstressed word.
6. **A gross fault ties with a slight one.** Where kviðuháttr needs 3 syllables, lines of 4 and of 13 share rank 1.

Three sentences say a little too much, and I saw no harm come of them:
- NOTES.md says that a repeated `idempotency-key` gets the first response. That holds for rule sets and verdicts. A repeated join gets 409 `taken`, a login a new token, and a logout 401.
- NOTES.md says that closing an account removes its rule sets. They could still be read and applied for about 10 ms after the 204.
- README.md says that only a great many `compounds` are known to reach the 10 s of CPU. One does: 380 b's and `a-a`, with an equivalent of 40 letters, a meter that allows any line, and 1,024 readings of 32 lines of 379 b's. No real stanza is like that. The 500's message gives the limit as 250 ms.
