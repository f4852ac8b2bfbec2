# Skaldic Verse Meter Check

This HTTP service helps an editor of Old Norse poetry choose between manuscripts. A scholar publishes a *rule set*, which defines the sounds of the language and what each meter requires. A researcher submits a stanza with the words in which its manuscripts differ, and each manuscript's text of that stanza is a *reading*.

The service divides each reading into syllables, and finds its alliteration and internal rhymes. It answers with a *verdict*, which names each *breach* of a rule, points to the letters involved, and ranks the readings by how many breaches they have.

## Run it
Build the server and start it:

    stet build
    tmp/main

It listens on 127.0.0.1:8080 and keeps its data in data/. `HOST`, `PORT` and `DATA` change those. In another shell in the same folder, join, publish the sample rules, and submit the sample stanza. These commands need curl and Python 3.

    field() { python3 -c "import json, sys; print(json.load(sys.stdin)['$1'])"; }
    token=$(curl -s 127.0.0.1:8080/join --json '{"name": "ann", "password": "a long password"}' | field token)
    api() { curl -s -H "Authorization: Bearer $token" "127.0.0.1:8080$@"; }
    id=$(api /rule-sets --json @examples/rules.json | field id)
    sed "s/RULE_SET/$id/" examples/stanza.json | api /verdicts --json @- | python3 examples/ranking.py

That prints each reading's rank, its manuscripts and the rules that it breaks:

    1  A  breaks no rule
    1  C  breaks no rule
    3  B  breaks alliteration in line 2

The verdict itself says much more. This is B's breach in full:

    {"rule": "alliteration", "line": 2,
     "message": "The head stave has 1 prop in line 1, and needs 2.",
     "spans": [{"line": 1, "start": 19, "end": 21, "letters": "st"},
               {"line": 2, "start": 0, "end": 2, "letters": "st"}]}

To run the example again, use `/login` in place of `/join`, since the name is now taken.

**Set `JOIN_CODE` before the service faces the public.** Without it anyone may join, and six new accounts can fill a 1 GB server. With it, `POST /join` needs a `code` that is exactly that, or gets 403 `not_invited`. Make it long and random, since wrong guesses aren't limited. Members log in without it, so it can be changed at any restart. An empty one stops the server from starting.

## API

| Route | What it does |
|-|-|
| `POST /join`, `POST /login` | Take a `name` and a `password`, and return the `token` that the routes below need. Joining also takes the `code`, if the server has one |
| `POST /logout`, `DELETE /me` | End the session, or close the account. Ten minutes after logging in, that needs the `password` |
| `POST /rule-sets` | Publishes a rule set as revision 1 |
| `PUT /rule-sets/:id` | Adds a revision to your rule set. The earlier ones stay as they were |
| `DELETE /rule-sets/:id` | Withdraws your rule set, with all of its revisions |
| `GET /rule-sets` | Lists everyone's rule sets, or those of `?scholar=NAME` |
| `GET /rule-sets/:id` | Shows the latest revision, or `?revision=N` |
| `POST /verdicts` | Judges a stanza, and saves and returns the verdict |
| `GET /verdicts` | Lists your verdicts, newest first |
| `GET /verdicts/:id`, `DELETE /verdicts/:id` | Show or delete your verdict |

A closed account's name stays taken. Joining under it gets 409 `taken`, as for a present member's, in every form that logging in treats as the same. **But names can look alike.** `Аnn` with a Cyrillic А is another member than `Ann`, and so is a name with a space doubled. So know a rule set by its id, and not by its scholar's name alone.

**Removed data may stay on disk for a day.** That goes for a deleted verdict, a withdrawn rule set, and those of a closed account.

A list is `{"items", "next"}`. It takes `?limit=`, and `?from=` with the last page's `next`. An error is `{"error", "message"}`, with the `field` at fault if there is one.

Each of these routes refuses a query parameter that it doesn't take, with 400 `unknown_name` and that name as the `field`, and changes nothing. Withdrawing refuses any field in its body likewise. A revision can't be withdrawn by itself.

### A rule set
[examples/rules.json](examples/rules.json) has a `title`, `sounds` and `meters`. Spellings match in either case, however their accents are encoded. A vowel, an equivalent or a long sound is spelled with letters and accents alone, so `a:` is refused.

| In `sounds` | Meaning |
|-|-|
| `vowels` | Every vowel and diphthong. The longest spelling wins |
| `consonants` | Single letters, with any accents, that aren't listed vowels. If there are none, any letter that isn't a vowel is a consonant |
| `equivalents` | Groups of spellings that are one sound, either all listed vowels or all consonants |
| `clusters` | Initial consonants that alliterate only with themselves, such as `st` |
| `long_sounds` | Single vowels or consonants. A syllable is long if it has two or more consonants after its vowel, or if its vowel or a consonant after that is listed |
| `compounds` | Entries such as `sval-búinn`, with two or more parts and a vowel in each. A word that can be cut into exactly those parts is heard as if hyphenated there. The first entry that matches wins, and parts aren't cut again |
| `unstressed_words` | Any other word is stressed on its first syllable. Each part of a hyphenated or listed compound is a word |
| `elidable_words` | Unstressed words of one syllable that a pattern with `elision` may leave uncounted |
| `all_vowels_alliterate` | True by default |
| `rhyme_consonants` | Which consonants after the vowels have to agree: the `first`, all of the `shorter` run (the default), or `all` |
| `rhyme_needs_stress` | True by default. Turn it off to find rhymes inside compounds that are neither hyphenated nor listed |

If a revision lists `consonants`, each sound of a stanza has to be a listed vowel, equivalent or consonant. The only other characters allowed are word dividers (spaces, dashes and `, ; : . ! ? / ·`) and silent marks: brackets (including `<` and `>`), quotation marks, apostrophes, `*`, `†` and invisible formatting characters. Anything else gets 400 `invalid`. The `field` is the first such piece, as in `stanza.lines[0][1]`, and the message quotes its first such letter or sign.

Such a revision refuses two marks of lost text in the same way, if they're within one piece or variant:
- Two full stops with nothing but spaces between them, as in `st...li` or `st. . .li`.
- An opening bracket and a closing one with no letter or accent between them, as in `st[---]li` or `stá(?)li`.

**Anything else is heard as verse.** So `[sic]` is a word, and `stá/li` is two.

**Without `consonants`, a reading can lose its rank with no warning.** An unlisted vowel is heard as a consonant, so stꜳli has one syllable, and a sign such as ⁊ or … is silent. The breaches that follow are no evidence against the manuscript. To be safe from that, publish a revision that lists them.

**A diphthong that isn't listed is heard as two syllables, even where the consonants are listed.** The sample rules know ø and y but not øy, so `støyli` has three syllables, and its reading can lose its rank with no warning. List every diphthong that your manuscripts use.

Equivalents don't reach inside longer spellings, so list each one. With ø and ö equivalent and only øy among the vowels, öy is two syllables: add öy to the `vowels`, and the group øy, öy to the `equivalents`. A group is one sound, so if kv and qu are one, neither alliterates with k.

**An equivalent also changes length and rhyme.** With a and á as one, stali begins with a long syllable, as stáli does. With x and ks as one, bak no longer rhymes with vaksa.

A meter has a `name`, a pattern for its `odd_lines` and one for its `even_lines`, and may have a rule of `alliteration`. A position counts syllables from 1, or from the end if it's negative.

| In a meter | Requires | Its breach's `rule` |
|-|-|-|
| A pattern's `syllables` | From `min` to `max` syllables | `syllable_count` |
| A pattern's `stressed` and `unstressed` | Such a syllable at each listed position | `stressed_position`, `unstressed_position` |
| A pattern's `long` | A long syllable at each listed position | `long_position` |
| A pattern's `rhyme` | A rhyme of one of the `kinds`, from a `first` position to a later `second` one. It's `full` if the vowels are the same, and otherwise `half` | `rhyme` |
| `alliteration` | A stressed syllable at one of the even line's `head_positions`, which alliterates with `props.min` to `props.max` stressed syllables at the odd line's `prop_positions` | `alliteration` |

In a rhyme or in alliteration, positions that are left out allow any.

Publishing and revising make three checks for a rule that no line could keep. Each passes if some number of syllables that the line allows has room for the following, and otherwise gives 400 `invalid`.

| Room for | Or else the `field` ends in |
|-|-|
| All of a pattern's `stressed` and `unstressed` positions, with no syllable being both | `unstressed` |
| A rhyme's `first` position before a `second` one | `rhyme` |
| `props.min` different syllables at the `prop_positions` | `prop_positions` |

**Other contradictions aren't looked for,** such as stresses that need six syllables beside a rhyme that needs seven. Revisions that were published before these checks can still be read and applied.

### Scanning
A pattern may allow two freedoms, which leave a syllable uncounted.

- `resolution` lists the positions where a word's short first syllable may absorb its second. The second is then *resolved*, and the first counts as long. If it's absent or empty, it allows none.
- If `elision` is true, a syllable may be *elided* if it's an elidable word that isn't the line's first syllable. So may the last of a word's two or more syllables, if it ends in its vowel and the line's next word begins with one.

A scansion of a line is any allowed choice of these, including none, with no two adjacent. Syllable counts, rhymes and every position, even those of `resolution`, see only its counted syllables. An uncounted syllable's sounds don't join its neighbour's.

Each pair of lines is judged by the two scansions that together give it the fewest breaches. Among those, it takes the fewest uncounted syllables. Then, at the first syllable where they differ, it prefers resolved, then counted, then elided. Using these freedoms costs no rank. So under the sample's dróttkvætt, these lines of nine and seven syllables have no breach:

    Klof  inn       spyr  ek      hjálm  fyr   ir        hilm  is
    1     resolved  2     elided  3      4     resolved  5     6

    hjar  ar        egg   dug     a      segg  ir
    1     resolved  2     3       4      5     6

Resolving duga would fit as well, but hjarar comes first. So hjar is long and dug is short, and the rhyme of egg and segg has `first` 2 and `second` 5.

### A stanza and its verdict
[examples/stanza.json](examples/stanza.json) names a `rule_set` and a `meter`, and may name a `revision`. Each line is a list of pieces, which are joined by spaces. A piece is text that all of the manuscripts share, or a list of variants that gives each manuscript exactly one text, which is `""` for an omission. With `"mix_manuscripts": true`, every other combination of the variants is ranked too. Such a reading is a *mixture*, and has no `manuscripts`.

**Give a transposition as one place,** with `høggr stórt` and `stórt høggr` as its variants. If each word is a place of its own, a mixture may double one and drop the other, and may even rank first.

**Submit only the pairs of lines that every manuscript has.** If one has no letter in either line of a pair, as when it quotes half a stanza, the stanza gets 400 `invalid`. The `field` is the first such pair's odd line, as in `stanza.lines[2]`, and the message names the first manuscript that lacks it. One omitted line of a pair is ranked with its breaches, and so is a mixture that lacks both.

A verdict has the `rule_set` that produced it, the `sounds` and `meter` that were applied, the `stanza` as submitted, and the `ranking`. Ranks go 1, 1, 3. Each reading has its `manuscripts`, `breaches`, `alliterations` and `lines`, with their `syllables` and `rhymes`. Every syllable is listed, with whether it's `stressed` and `long`, and how it's `scanned`: `counted`, `resolved` or `elided`. The breaches and rhymes are those of that scansion. A syllable keeps the consonants after its vowel, as in stál-i. A span's `start` and `end` count Unicode code points from 0 in that reading's line, and `end` is just past the last.

### Only the best mixtures
With `"mix_manuscripts": true`, `"best_mixtures": 3` lists the three best mixtures, and leaves the worse ones out of the `ranking`, in the reply and in the saved verdict. If there are fewer, all are listed. The manuscripts' readings are always listed, and don't count toward the number. A number below 1 gets 400 `invalid`, as does giving one when `mix_manuscripts` isn't true.

**A tie is never cut, so you may get more mixtures than you asked for.** Every mixture that fits as well as the third is listed too. Variants that make no difference to the meter always tie, so each such place of two variants doubles the readings at every rank.

Listed readings keep the ranks and the order of the full ranking, so ranks may skip, as in 1, 2, 7. `mixtures_left_out`, beside the `ranking`, counts the mixtures that aren't listed, and is 0 without the option. Verdicts that were saved before the option existed don't have that field.

### Limits
A request may have 64 KiB. A stanza has up to 100 manuscripts and an even number of lines up to 32, each of up to 32 syllables in every reading, counted or not, and 400 characters with its longest variants and a space between each two pieces. Over 1,024 mixtures or 16 MiB of findings get 422, and never a partial ranking. So does a line with over six syllables that its pattern could leave uncounted, positions and adjacency aside, and the `field` names it. These limits count every reading, even one that `best_mixtures` would leave out. A member may keep 1,000 revisions with 8 MiB of rules between them, and 128 MiB of verdicts, and then gets 409. Each member's stanzas are judged one at a time, and one that has waited 20 seconds gets 429. One that takes over 10 seconds of CPU gets 500 and isn't saved. The known ways to get there take very long `compounds`, of which one can be enough, and words of hundreds of letters in thousands of the readings' lines.

## What's checked
`stet prove --thorough` checks the proofs, which cover every input. `stet test --thorough --scripts` runs the tests, which cover the inputs that they try.

### Proved
The proofs about judging take two jobs as given: reading the request, and hearing its letters. Those are only tested.

| Rule | What's proved |
|-|-|
| Words | Every manuscript's reading is in the verdict, and is that manuscript's texts, byte for byte, joined by spaces. A mixture uses only attested texts, and is credited to no manuscript. |
| Spelling | A verdict has an exact copy of the stanza. A span's letters are those between its `start` and `end` in the line that it was taken from. |
| Syllables | Given its sounds, a word is divided into one syllable for each vowel. Its syllables, if it has any, keep all of its sounds in order, and only the first can be stressed. |
| Breaches | A verdict lists exactly the rules that the scansion shown breaks, each with its line. [src/metrics.stet](src/metrics.stet) defines the rules. |
| Best scansion | The meter allows the scansion shown, and no other that it allows gives a pair of lines fewer breaches. |
| More freedom | Allowing more `resolution` or turning on `elision` never adds to the breaches of a reading that still gets a verdict. |
| Lost lines | Unless its pattern allows an empty line, a line with no syllables has at least as many breaches of that pattern as any other. It never keeps a rule of alliteration that needs a prop. |
| Half stanzas | No manuscript is ranked on a pair of lines in which it has no letter, and no other stanza is refused on that ground. |
| Illegible text | If the rules list consonants, every piece and variant is searched for unknown letters, unknown signs and marks of lost text. A stanza is refused on that ground exactly when the search finds one. |
| Ranking | One reading is ahead of another exactly when it has fewer breaches, and no text is ranked twice. If all mixtures are asked for, all are listed. |
| Best mixtures | A mixture is left out exactly when as many mixtures as you asked for fit better, and `mixtures_left_out` counts it. The other readings keep their order, ranks and findings. |
| Citation | A verdict's citation, definitions and findings come from one stored revision, and from the meter that was asked for. |
| Room | The three checks for room pass any meter that some pair of lines could keep, given that a syllable supplies one prop at most. |
| Joining | Only `POST /join` signs anyone up with a password, and only after the check of the join code. |
| Ownership | No route edits a saved revision or verdict, or adds or removes another member's. |
| Privacy | A verdict can only be opened for its owner. The step that looks one up or removes it gives the same answer whatever others have saved. |

The last two trust the library's sign-in and store.

### Checked at every write
A write is refused if it would pass a quota, if a rule set would grow by anything but its owner's next revision, or if only part of one would be removed. Each stanza is checked to be judged by the rule set and revision that it names.

### Only tested
- **Hearing the letters,** in [src/phonology.stet](src/phonology.stet). That means finding a line's words and sounds, cutting compounds, gathering the words' syllables, and telling what's unstressed, long or elidable and what it alliterates by.
- **The rest of the findings.** These are the syllables, rhymes and alliterations that are listed, the letters that each finding points to, the choice among equally good scansions, and that more elidable words never hurt. They're compared with a plain model on 9,000 random stanzas. Breaches' messages are tested on examples.
- **What's refused.** Tests cover what counts as a letter, what the search for illegible text finds, what a refusal names, and that the checks for room refuse what they should. They also cover the limits, bad input and unknown query parameters.
- **Handling a request.** A valid stanza gets a verdict, is judged as it was sent, and by default gets the latest revision. The verdict is saved, listed and sent back unchanged, also through revisions, crashes, disk faults and retries.
- **Accounts.** Only the exact `JOIN_CODE` passes the check, and it's never logged, saved or sent back. A closed account's name stays taken.
- **The rest of privacy.** No route tells anyone else that a verdict exists. The tests leave out how long a reply takes, a shift of under 10 ms in a write's time, and the server's running out of memory or disk.
- **Crowding.** One member can't crowd out another on a 512 MB server. Several together can, since one account's quotas can hold about 600 MB.
