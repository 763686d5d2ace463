# Reviews

## 2027-01-09, at 2bc43fe

One bug, which loses data but needs an unusual MISC value. A row below is ID, FORM, HEAD, DEPREL, DEPS
and MISC, and its other cells are `_`.

### Bug: a join or a split drops a `|` from a MISC value, without asking

| Rows | Command | Right answer | What the program did |
|-|-|-|-|
| `1 rāma 0 root _ SpaceAfter=No`, `2 । 1 punct _ Translit=\|` | `join 0 1 2` | MISC is `Translit=\|`, or the join is refused as a loss | Accepted, with `Translit=` |
| `1 । 0 root _ Translit=\|\|SpaceAfter=No`, `2 ॥ 1 punct _ Translit=\|\|` | `join 0 1 2` | Refused, since the two values clash | Accepted, with `Translit=`, so both are gone |
| `1 iti॥ 0 root _ Translit=iti\|\|` | `split 0 1 multiword iti "॥ 1 punct"` | The main piece has `Translit=iti\|\|` | It has `Translit=iti` |

Rule 8 in NOTES.md says that a join never loses a MISC value unless the caller agrees, and a split
"leaves the word's DEPS and MISC with the main piece". The format uses a bar between attributes, but the
library already treats `Translit=|` as a value to protect: it's read and written back, and a correction
keeps it (tests/correcting.tests has `Translit=||A=1`). The claims don't count an empty item as an
attribute, so they still hold.

### For the owner to decide

Each of these is as NOTES.md or README.md says, but gives no warning and could hurt a corpus.

1. **Should edits look after `Entity`?** Only a join asks, and only if two rows have one.
   - Splitting `1 "New York"`, with `Entity=(e1-place-1)`, into the tokens "New" and the main piece "York"
     leaves a mention of just "York".
   - Removing a node that has `Entity=(e1-person-1` leaves a later `Entity=e1)` with nothing to close.
   - In "the New York", joining the last two words leaves `Entity=(e1-place-3` on "the". Where that 3 is
     the position of the mention's head, it's now past the end of the mention.
2. **Should a file that's cut short be refused?** If the last sentence has no text comment and what's left
   is a tree, it's accepted and saved as complete. A three-word sentence that was cut inside word 2's
   `Gloss=hello` came back as two words, with the MISC `Glos`.
3. **Should an enhanced link with a label of its own go without asking?** Joining two words with HEAD 1 and
   the DEPS `1:obl:to` and `1:obl:in` drops the second. Correcting a DEPREL to `obl` turns `1:iobj|1:obj`
   into just `1:obl`.
4. **Should `CorrectSpaceAfter` stay at the token's edge, as `SpaceAfter` does?** Splitting "cannot", with
   `CorrectSpaceAfter=Yes|SpaceAfter=No`, leaves it on the main piece "can". It then says that a space is
   missing before "not", and no longer after it.
5. **Should a split at an unusual gap write `SpacesAfter`?** Splitting "10 km" at its no-break space only
   records that in the text comment, so a tool that reads just the rows gets a plain space.

### What else was tried, and held

- README's build steps and commands. By hand: relative clauses, moving the root, empty nodes inside a
  multiword token, forms that look like comments or IDs, the same sentence twice, two files with byte order
  marks run together, an empty file, and negative or 64-bit numbers in a split or a join.
- About 870,000 random edits through the C++ wrapper, of which 380,000 were accepted, on sentences with odd
  whitespace, ranges, empty nodes and references. Each result was read again and kept its text. After a
  split, a join or a removal, the other rows' references led to the same rows. Saving and reopening between
  edits only ever changed where `SpaceAfter=No` stands in a joined word's MISC.
- A million-word corpus with every sentence edited, 500,000 bad sentences, and sentences of 200,000 words
  that were joined, split and corrected whole. No step took over 7 s, and time grew with size about linearly.
- Loading, editing and freeing a document on different threads, a 64 KB stack, real limits on memory from
  30 MB up, and a full disk. Nothing crashed, and each failure was reported.
- No real treebank or official validator was available.

### What's called proved

In a scratch copy, each of these slips left all 255 claims proved. README.md now says that they're only tested.

- Wiping a long MISC while its `SpaceAfter=No` is set right. That step runs when a token is written, and
  when its MISC is corrected.
- Writing `_` for every word's LEMMA, UPOS, XPOS and FEATS.
- Giving the wrong form to words that are joined inside a multiword token.

## 2027-01-09, at fae1de3

No new bug. The one above is still open, as the code hasn't changed. This review looked where that one
didn't, and left README's section on what's proved alone.

### For the owner to decide

None of these breaks a rule in NOTES.md or README.md, but the first four give no warning.

1. **Should a join ask about a value that only describes one of its words?** It only asks if values clash.
   - Joining "Nwe", with `Typo=Yes` and `CorrectForm=New`, to its head "York" gives "Nwe York" with
     `CorrectForm=New` and no `Typo`. A tool that applies that correction loses "York".
   - Joining "ма" and "ма", each with `Translit=ma`, gives "мама" with `Translit=ma`.
   - A split has the opposite gap: "can" keeps `TokenRange=0:6|Translit=cannot`.
2. **Should a correction treat a bar as part of a value?** It keeps an empty item, even once the value that
   the item ended has gone. On `Translit=|`, `correct 0 1 MISC+ Translit=x` gives `Translit=x|`. On
   `Gloss=x|Translit=|`, `correct 0 1 MISC- Translit` gives `Gloss=x|`. This is worth settling with the open
   bug. So is an agreed join of `Gloss=he|she` and `Gloss=is|was`, which only lists `Gloss=is` as lost and
   gives `Gloss=he|she|was`.
3. **Should the caller be able to name other attributes that hold IDs?** Only `CopyOf` and `CxnElt` are
   renumbered. In "cannot go home", with `Functor=2:DIR3` on "home", splitting "cannot" leaves that 2
   pointing to "not" instead of "go".
4. **Should a correction say when the links it leaves make no sense?** With `1 a 0 root 0:root` and
   `2 b 1 obj 1:obj`, `correct 0 2 HEAD 0 1 HEAD 2` leaves the root with `0:obj`, and its dependent with
   `2:root`. `correct 0 2 DEPS "1:obj|2:x"` is accepted too, and links word 2 to itself.
5. **Should README say how to hold a `Document` in a class?** `class Editor { conllu::Document doc; };` gets
   GCC's warning "declared with greater visibility than the type of its field" with no warning flags on, since
   the wrapper's types are hidden. An editor that's built with `-Werror` would stop there.

### What was tried, and held

- Known answers, on 40,000 drawn sentences with ranges, references, odd gaps and runs of 11 empty nodes.
  Removing a node that had been put in gave back the file. A correction in shuffled order gave another drawn
  tree, and its opposite gave back the file. Joining a split's pieces did too, apart from the order of MISC.
- One fault planted in each of those sentences, among good ones, with and without CR LF and a byte order
  mark. `check` and the constructor both gave its line, or word 1's if it left no root.
- Every Unicode character, in a form, a gap, a comment, an ID, HEAD, DEPS, FEATS and MISC. Whatever was
  accepted kept its text, and could be read again.
- Wide sentences: 200,000 comments, attributes, tied values, links in one cell, empty nodes after one word,
  ranges or changes. Each took under 3 s, and time grew about linearly.
- A long session of 1.2 million splits and joins, and 20,000 short-lived threads. Memory leveled off, and an
  edit took under twice as long with 300,000 sentences as with 10. Reading and writing a million words took
  about 4 s and up to 1 GB here, where README says 2 s and 0.8 GB.
- conllu.h by itself, under valgrind: plans that are used, stale, for another document or that outlive their
  own, and blocks made by hand.
- The wrapper in C++17, 20 and 23, in two source files, as a global, linked statically, and in a shared
  library whose refusals the program catches.
- Again, no real treebank or official validator was available.
