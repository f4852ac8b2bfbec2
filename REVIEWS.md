# Reviews

## 2027-01-08, at 9c0c5c4
**No bug found.**

### What I tried
All of it ran against the built server.

- **Verdicts.** 1,200 random meters and couplets, with 5,781 listed readings, against a model of my own of the rules in README.md and NOTES.md. They mixed compounds, equivalents of several letters, brackets, decomposed accents, omissions, resolution, elision and `best_mixtures`. Every rank, broken rule, scansion, rhyme and syllable's span agreed.
- **Odd input.** About 40 odd spellings, unknown and repeated fields, and numbers at the ends of their ranges.
- **The limits.** A verdict just under the limit on findings takes 0.3 s. Seven of those fill the quota, and come back byte for byte after a kill. The 1,001st revision is refused.
- **Strangers, repeats and restarts.** Another member's verdicts and rule sets, join codes, closed names, and a key reused for another request. 2,400 writes were each sent twice at once, through five kills, and none was lost or saved twice. Paging while deleting missed nothing.
- **The data.** A journal that's cut short or missing stops the server from starting, as does a folder that another server is using. A linked folder opens.

### For the owner to decide
I saw each of these gaps. They follow from README.md or NOTES.md, but could hurt a user. The worst is first. Unless it says otherwise, a case uses the sample rules and dróttkvætt, with `Þél høggr stórt fyr stáli / stafnkvígs á veg jafnan`, which has no breach.

1. **Some marks of lost or doubtful text change a rank with no warning, even where the consonants are listed.** `st[...]li` is refused, but `st[.]li`, `st[. . .]li`, `st[---]li` and `st[?]li` are heard as two words, and get six breaches. `stá(?)li` gets two. Damage can also win: `[---] stáli` ranks first, ahead of a manuscript that has `mér stáli`. Should these be refused too?
2. **So does a diphthong that the scholar didn't list.** `steyli` has no breach, and `støyli` has four, since ø and y are each known. Without `consonants`, `stꜳli` gets four as well. Should the sample list øy, and should new rule sets need `consonants`?
3. **`best_mixtures` may save nothing.** Eight lines with ten variants such as jǫtunn/jötunn and of/um, with `"best_mixtures": 1`, list all 1,024 readings in 7.7 MB, as in the ticket's complaint. And 18 lines with ten variants get 422 with 1, as they do without it. The tie is NOTES.md's open question.
4. **A stranger can take a name that looks like a scholar's.** After Ann closed her account, `Аnn` with a Cyrillic А could join. So could `Finnur Jónsson` with two spaces, beside the member with one. A citation shows the scholar by name alone.
5. **A hyphen can take the stress from a word.** After `út með éla meitli`, the line `af-reks jǫtunn vandar` breaks the rule of alliteration and `afreks jǫtunn vandar` doesn't, since af is a listed unstressed word.
6. **A gross fault ties with a slight one.** Where kviðuháttr needs 3 syllables, lines of 4 and of 13 share rank 1.

Three sentences say a little too much, and I saw no harm come of them:
- NOTES.md says that a repeated `idempotency-key` gets the first response. That holds for rule sets and verdicts. A repeated join gets 409 `taken`, a login a new token, and a logout 401.
- NOTES.md says that closing an account removes its rule sets. They could still be read and applied for about 10 ms after the 204.
- README.md says that only a great many `compounds` are known to reach the 10 s of CPU. One does: 380 b's and `a-a`, with an equivalent of 40 letters, a meter that allows any line, and 1,024 readings of 32 lines of 379 b's. No real stanza is like that. The 500's message gives the limit as 250 ms.

## 2027-01-08, a second look, at a900087
**No bug found.**

### What I tried
All of it ran against the built server, where the review above didn't look.

- **Upgrades.** Data written by the builds of 30b85ed, d57de8a and ed4083d, each alone and all in turn, after a stop and after a kill. Verdicts came back byte for byte, sessions and passwords worked, and the old rules gave 1,024 readings the same ranks and breaches.
- **Long use.** 400 verdicts of 8 MB were saved, and 388 of them deleted, with two kills. Memory stayed near 200 MB and the data under 450 MB, and exactly the other twelve were left. 40,573 small verdicts and 5,001 rule sets were each paged through with none missed, and a page's `next` outlasts a restart.
- **Interruptions.** Hanging up during judging and retrying, closing an account while it writes and another member applies its rules, a kill just after closing a full account, and a journal that can't grow. Nothing was lost or saved twice, and no closed account's rule set was left. An 8 MB verdict arrives whole at 100 KB a second.
- **HTTP.** Other methods, odd paths and queries, another member's `next`, bad UTF-8, malformed pieces, and names with quotes or of 64 bytes. No stanza, token or password that I looked for was in the log.
- **An editor's cases.** 14 real couplets, checked by hand against the stored rules. Transposed words, a half-quoted stanza, diplomatic spellings, and rules that contradict each other.

### For the owner to decide
I saw each of these gaps. None goes against README.md or NOTES.md, but each could hurt a user. The worst is first. The rules and the couplet are those of the review above.

1. **Trying to delete one revision deletes them all.** `GET /rule-sets/:id?revision=2` shows revision 2. `DELETE` on that same address gets 204, and removed all four of my revisions for good. Should it be refused? `POST /verdicts?revision=1` ignores its query too, and applies and cites the latest.
2. **A manuscript that quotes half a stanza loses to a corrupt one.** A has the faultless couplet, and `""` for lines 3 and 4. B has all four lines, but begins `Þél høggr hart fyr stalaði`. B ranks first, with 5 breaches to A's 11. Snorra Edda mostly quotes half stanzas, so this is an ordinary case.
3. **The best mixture may double or drop a word that the manuscripts only transpose.** With each word as a place, A's `Þél høggr stórt fyr máli` and B's `Þél stórt høggr fyr máli` both lose to the mixture `Þél stórt stórt fyr máli`. Likewise `mér høggr` and `høggr mér` lose to a mixture without mér. README.md doesn't say to give a transposition as one place.
4. **One member can keep the others from their large verdicts.** On a 512 MB server, Ann repeated her `POST /verdicts` of 1,024 readings (8 MB) 40 times under its `idempotency-key`, and read none of the replies. For about a minute, Bo got 503 when he read or submitted one of that size. His small ones worked, and it cost Ann no quota. 100 unread `GET`s didn't have that effect.
5. **A rule that no line could keep is published with no warning.** With `"prop_positions": [5]` beside the two required props, `hart` ties with `stórt`, since both now break alliteration. Also accepted: `"stressed": [6]` with `"unstressed": [-1]` in a line of exactly six, and a rhyme with `"first": [5]` and `"second": [1]`.
6. **An equivalent changes more than it's added for.** With a and á as one, `stali` counts as long and ties with `stáli`. With x and ks as one, `bak` no longer rhymes with `vaksa`. README.md warns only of the like in alliteration.
7. **An editor's note is scanned as verse.** `stáli [sic]` gets five breaches. `stá/li`, with the manuscript's line break marked, gets two, though `stá|li` is refused.
8. **A closed account's verdict was still readable in the data folder,** after a restart too. The store may keep what's removed for a day, and neither README.md nor NOTES.md says so.
