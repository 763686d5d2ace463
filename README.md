# conllu

This library lets a C++ annotation program edit sentences in
[CoNLL-U](https://universaldependencies.org/format.html) without breaking their grammar or their text.

CoNLL-U stores a sentence as a table, with a row for each word and ten columns with tabs between them. A
word's HEAD is the ID of the word that it depends on, or 0 for the root, and its DEPREL names that
relation. These *basic links* make a tree. DEPS can hold further *enhanced links*, and MISC holds
attributes such as `SpaceAfter=No`. A *range row*, with an ID such as `2-3`, gives the written form of a
*multiword token*, as Spanish "al" is for "a" and "el". An *empty node*, with an ID such as `6.1`, is a
word that's understood but not written.

Rows refer to each other by number, so splitting one word changes many rows. The library reads a file,
checks each sentence's tree and spacing, splits and joins words, and renumbers every reference. It also
corrects links and labels, and removes empty nodes. Your program keeps the files and the screen.

## Build it

You need `stet`, a C compiler and a C++17 compiler. Run these commands in this folder. The first one proves
and tests the library, so it takes several minutes.

```sh
stet release conllu.stet --lib c -o dist/c
cc -O2 -c dist/c/conllu_rt.c -o dist/conllu_rt.o
cc -O2 -c dist/c/conllu_try.c -o dist/conllu_try.o
```

## Split and join words

A sentence is named by its index, from 0, and a word by its ID, from 1. The examples all use
examples/sample.conllu, whose two sentences are "Voy al mar." and "Sue saw New York and Al Rome." Save this
program as example.cpp.

```cpp
// example.cpp
#include <iostream>
#include <iterator>

#include "conllu.hpp"

int main() {
  std::string file(std::istreambuf_iterator<char>(std::cin), {});
  conllu::Document document(file);  // This throws a ReadError, with the line, at a bad sentence.

  // "al" becomes "a" and "el", under a range row. "a" keeps the link, and "el" depends on "mar".
  document.split(0, 2, conllu::Into::multiword,
                 {{"a", {}, conllu::Tags{"a", "ADP"}},
                  {"el", conllu::Attachment{3, "det"}, conllu::Tags{"el", "DET"}}});

  // "New" and "York" become one word.
  document.join(1, 3, 4);

  std::cout << document.write();
}
```

Then build it and run it. The later rows have new IDs, and the links to them have followed.

```console
$ c++ -std=c++17 -O2 -fvisibility=hidden -iquote dist/c -iquote hosts/cpp example.cpp dist/*.o dist/c/libconllu.a -pthread -o dist/example
$ dist/example < examples/sample.conllu
# sent_id = es-1
# text = Voy al mar.
1	Voy	ir	VERB	_	Mood=Ind|Person=1	0	root	_	_
2-3	al	_	_	_	_	_	_	_	_
2	a	a	ADP	_	_	4	case	_	_
3	el	el	DET	_	_	4	det	_	_
4	mar	mar	NOUN	_	Gender=Masc	1	obl	_	SpaceAfter=No
5	.	.	PUNCT	_	_	1	punct	_	_

# sent_id = en-1
# text = Sue saw New York and Al Rome.
1	Sue	Sue	PROPN	NNP	_	2	nsubj	2:nsubj	_
2	saw	see	VERB	VBD	Tense=Past	0	root	0:root	_
3	New York	York	PROPN	NNP	_	2	obj	2:obj	_
4	and	and	CCONJ	CC	_	5	cc	5.1:cc	_
5	Al	Al	PROPN	NNP	_	2	conj	5.1:nsubj	_
5.1	saw	see	VERB	VBD	Tense=Past	_	_	2:conj:and	CopyOf=2
6	Rome	Rome	PROPN	NNP	_	5	orphan	5.1:obj	SpaceAfter=No
7	.	.	PUNCT	.	_	2	punct	2:punct	_

```

The piece that keeps the word's link is its *main piece*. With `Into::tokens`, a split makes separate
tokens, such as "can" and "not". `rows`, `comments` and `text` give what a screen shows, and
`conllu::check` lists all of a file's bad sentences. hosts/cpp/conllu.hpp has the whole interface, and
NOTES.md has the finer rules for each edit.

## Hold a document in your own class

The library's types are hidden from other shared objects. So GCC warns that a class is "declared with
greater visibility" if it has a `Document`, a `Row` or `Tags` as a field, and that stops a `-Werror` build.
Compile your own files with `-fvisibility=hidden` to avoid it.

```cpp
// editor.cpp
#include <iostream>
#include <iterator>

#include "conllu.hpp"

class Editor {
 public:
  explicit Editor(const std::string &file) : document(file), selected(document.rows(0).at(0)) {}

  conllu::Document document;
  conllu::Row selected;
  conllu::Tags copied;
};

int main() {
  std::string file(std::istreambuf_iterator<char>(std::cin), {});
  std::cout << Editor(file).document.write();
}
```

This program builds with no warning, and writes the sample back as it was.

```console
$ c++ -std=c++17 -O2 -fvisibility=hidden -Wall -Wextra -Werror -iquote dist/c -iquote hosts/cpp editor.cpp dist/*.o dist/c/libconllu.a -pthread -o dist/editor
$ dist/editor < examples/sample.conllu | cmp - examples/sample.conllu && echo same
same
```

## Answer a join's questions

An edit that's refused throws `conllu::Refused`, and changes nothing. To run an example from this section
or the next two, put it in example.cpp, in place of everything in `main` after its first two lines.

If the words of a join depend on different outside words, you have to choose which link survives.

```cpp
try {
  document.join(1, 4, 5);  // "York" depends on "saw", but "and" depends on "Al".
} catch (const conllu::Refused &refused) {
  if (refused.kind != conllu_Refusal_different_heads) throw;
  std::cout << refused.what() << "\n";
  document.join(1, 4, 5, refused.choices[0]);  // An editor would ask which link to keep.
}
std::cout << document.rows(1)[3].form << "\n";
```

```text
the words depend on different outside words, so choose the link of word 4 or 5
York and
```

A join also asks before it loses annotation. It's refused if two of its rows give one MISC name different
values, if a `NewPar`, `SpacesBefore`, `SpacesAfter` or `CorrectSpaceAfter` lies between its words, if any
of its rows has a `CorrectForm` or a `Translit`, or if it replaces a range row that has FEATS. To go ahead,
pass an `Agreement`.

```cpp
// This marks "New York" as one mention, with a coreference bracket on each word.
document.correct(1, {{"3", conllu_Column_misc, "Entity=(e1-place"},
                     {"4", conllu_Column_misc, "Entity=e1)"}});
try {
  document.join(1, 3, 4);
} catch (const conllu::Refused &refused) {
  if (refused.kind != conllu_Refusal_would_lose) throw;
  std::cout << refused.what() << "\n";  // `refused.losses` has each value and its row's ID.
  document.join(1, 3, 4, {}, {}, conllu::Agreement{{"Entity=(e1-place)"}});
}
std::cout << document.rows(1)[2].misc << "\n";
```

```text
the join would lose these values:
  row 3, MISC: Entity=(e1-place
Entity=(e1-place)
```

With an empty `Agreement{}`, the value of the word whose link is kept wins, and then the leftmost. A
`CorrectForm` or a `Translit` only spells its own row, so an agreed join drops them all. You can give a
value for either name if a replaced row has it.

## Correct cells

A correction changes cells of one sentence, and makes all of its changes or none. The tree is only judged
after them all, so the root can move. IDs and values are as the file would have them, and
`conllu::to_string(row.id)` gives the ID of one of `rows`.

```cpp
document.correct(1, {{"4", conllu_Column_relation, "obl"},
                     {"4", conllu_Column_deps, "2:obl:in"},
                     {"6.1", conllu_Column_feats, "Mood=Ind", conllu::Action::set},
                     {"2", conllu_Column_feats, "Tense", conllu::Action::remove}});
std::cout << document.rows(1)[6].tags.feats << "\n";

try {
  document.correct(1, {{"2", conllu_Column_head, "4"}});
} catch (const conllu::Refused &refused) {
  // An editor would mark `refused.cell` if the kind is bad_change, and `refused.rows` if it's
  // cycle, several_roots or cuts_off.
  std::cout << refused.what() << "\n";
}
```

```text
Mood=Ind|Tense=Past
following HEAD from each of these words would lead back to it: 2, 4
```

When a word gets a different HEAD or DEPREL, its enhanced links to the old head follow, and take any new
DEPREL as their label.

A value in MISC can end in bars, so `Gloss=||A=1` has `Gloss=|` and `A=1`. Every edit treats such a value
as a whole, and a correction or an agreement can give one. A bar after `SpaceAfter`, `CopyOf` or `CxnElt`
isn't part of its value.

## Remove an empty node

A removal takes out one empty node, with the enhanced links to it, and renumbers the later nodes after the
same word. A word that loses its last link gets its basic link as its DEPS.

```cpp
document.remove(1, "6.1");
std::cout << document.rows(1)[6].deps << "\n";  // "Rome" had 6.1:obj.
```

```text
6:orphan
```

A removal is refused while another row's `CopyOf` or `CxnElt` refers to the node, or while the node has an
`Entity`. It's also refused if a DEPREL with a `|` would go into DEPS, or if the enhanced links would no
longer reach a row from the root. Correct the rows in `refused.rows` first, and then remove the node.

## Try it from a shell

hosts/cpp/annotate.cpp is a small caller, which reads a file, makes one edit and prints the new file. It
lists its commands if you run it with no arguments.

```console
$ c++ -std=c++17 -O2 -fvisibility=hidden -iquote dist/c hosts/cpp/annotate.cpp dist/*.o dist/c/libconllu.a -pthread -o dist/annotate
$ dist/annotate text < examples/sample.conllu
Voy al mar.
Sue saw New York and Al Rome.
$ dist/annotate split 0 2 multiword a "el 3 det" < examples/sample.conllu > dist/split.conllu
$ dist/annotate remove 1 6.1 < examples/sample.conllu > dist/removed.conllu
```

`correct` takes a row's ID, a column and a value for each change. `FEATS+` and `MISC+` set one attribute,
and `FEATS-` and `MISC-` remove one by name. If a join would lose annotation, the caller lists it and
prints no file. To go ahead, add `agree` and any values of your own.

```console
$ dist/annotate correct 1 3 MISC+ "Entity=(e1-place" 4 MISC+ "Entity=e1)" < examples/sample.conllu > dist/marked.conllu
$ dist/annotate join 1 3 4 < dist/marked.conllu
annotate: the join would lose these values:
  row 3, MISC: Entity=(e1-place
$ dist/annotate join 1 3 4 agree "Entity=(e1-place)" < dist/marked.conllu | grep Entity
3	New York	York	PROPN	NNP	_	2	obj	2:obj	Entity=(e1-place)
```

## Limits

- A document is held in memory. A million words take about 2 seconds to read and write, and 0.8 GB. An edit
  only works on its own sentence.
- If the library runs out of memory, the wrapper throws `conllu::Stopped`, and the document is as it was.
  The call's memory is given back, apart from what it took for the one sentence that it was reading or
  editing. A program that calls conllu.h directly gets the same safety only by taking the wrapper's steps.
  It reads a file one block at a time, and edits with `plan_split`, `plan_join`, `plan_correction` or
  `plan_removal`, and then `apply`.
- A file that's cut at a line's end can go unnoticed, if what's left is still a good file, because the last
  empty line is optional. If the last row has no line feed after it, that sentence is refused as cut short.
- A join keeps one word's tags and relation, and the other words' go without asking.
- The library doesn't read coreference brackets, so it can't merge two `Entity` values, and you supply the
  merged one. Apart from what a join and a removal refuse, brackets are yours to mend. A split leaves them
  with the main piece, and no edit renumbers a position inside one, such as the 3 in `(e1-place-3`.
- A split leaves a `CorrectForm` or a `Translit` with the main piece, unchanged, so it may need a correction.
- A split's piece can only depend on the main piece or on a word that was already there, so a chain of three
  pieces takes two splits.
- The library doesn't work out enhanced labels such as `nmod:with`. You supply them by giving the word's DEPS
  along with its new HEAD or DEPREL.
- A bar in the middle of a MISC value separates two attributes. So `Gloss=he|she` is `Gloss=he` and `she`,
  and an edit treats each by itself.
- The small caller takes any piece whose last word but one is a number for "FORM HEAD RELATION". So it can't
  be given a main piece such as "1 000 000", though the library can.

## What's proved and what's only tested

These main rules are proved of the sentences that a `Document` holds, as long as memory doesn't run out:

- Every sentence has exactly one root and no cycle in its basic links, once it's read and after any edit.
- No edit changes the sentence's text, and a refused edit changes nothing.
- After a split or a join, the other rows' HEAD and DEPS lead to the same rows.
- A join whose words depend on different outside words is refused unless you choose a link.

Reading is only tested, and so is much of writing. So are parsing a cell's text, renumbering the references
in MISC, and the C++ wrapper. No real treebank or official validator has been tried. The next two sections
have the details.

## The proofs in detail

These rules hold for every file and every request, as long as there's enough memory. They share two gaps:

- The rules for edits are about the sentences in memory. That reading gives what the file says is only
  tested, and so is much of writing: see "The written file".
- Understanding a cell's text is only tested. That means parsing an ID, a HEAD or a DEPS, finding an
  attribute's name or the references in MISC, and judging whether a value is valid.

Where these rules say that a MISC attribute is kept, set or removed, that covers any bars at its end.

### Every edit

- Each sentence has exactly one root and no cycle in its basic links, once it's read and after any
  edit. Its multiword tokens have two or more words, and its empty nodes are numbered in order.
- No edit changes the sentence's text, or any comment that it has. `text` gives what the sentence's
  tokens and gaps spell.
- A row that the enhanced links reach from the root is still reached after any edit, unless it's the
  removed node. A split word goes on as its main piece, and joined words as the new word.
- A refused edit changes nothing, and no edit changes another sentence.

### Splits and joins

- Each other word keeps its form and its head. If that head was split or joined, the word now depends
  on the main piece or the joined word.
- The other rows keep their relations, and their DEPS lead to the same rows. Each empty node stays after
  its word, or after the last piece or the joined word.
- A split's main piece has the word's head, relation and DEPS. The other pieces have the heads that were
  asked for.
- A joined word has the head and relation of the kept word. That's the chosen one, or else the leftmost
  that depends on an outside word.
- A joined word has its words' enhanced links, and no new ones. Only two kinds can go: a link between
  the joined words, and a link from a word that isn't kept to that word's own head.
- A split or a join is accepted exactly when it names words that are there, has valid values, and keeps
  the text, the multiword tokens and the tree. A split also needs two or more pieces, with one main piece,
  and a join may need a choice or an agreement, as below. Whether pieces spell a word is only tested.

### When a join asks first

- If its words depend on different outside words, it's refused unless a link is chosen. It never asks
  for a choice otherwise, and only a chosen link is ever refused for making a cycle.
- When it asks, it offers at least one choice. Once any loss is agreed, it's accepted with each of those
  and with no other.
- Without an agreement, the joined word has every MISC attribute of the rows that it replaces. That
  leaves out `SpaceAfter`, which the text covers, and `CopyOf` and `CxnElt`, which are only tested.
- Without an agreement, it's refused if it replaces a range row that has FEATS, if a `NewPar`,
  `SpacesBefore`, `SpacesAfter` or `CorrectSpaceAfter` lies between its words, if two of its rows have an
  `Entity`, or if any has a `CorrectForm` or a `Translit`.
- It only asks about a loss if there's no agreement, and nothing else is wrong with it. It then lists at
  least one value. Each is from a replaced row, and is a range row's feature, a `CorrectForm` or a
  `Translit`, or else lies between the words or clashes with another. That the list is exactly what would
  go is only tested.

### Corrections

- Each cell that's named gets the value that was asked for. A DEPS that changes is sorted, without repeats.
- No other cell changes, except that a word's enhanced links to its old head follow its new HEAD and
  DEPREL, unless its DEPS is given.
- An attribute that's set is there afterwards, and one that's removed is gone. Their order is only tested.
- The cell's other attributes stay. That's proved for FEATS, and for the MISC of an empty node or of a
  word inside a multiword token. For the MISC of an ordinary word or a range row, it's only tested.
- If the sentence is there, a correction is refused exactly for a bad change, a cycle, several roots or a
  row that would be cut off. It gives the first of those reasons, with the earliest bad change or exactly
  the rows at fault. The order of the cut-off rows is only tested.
- A change is refused if its cell can't change, if it adds or removes `SpaceAfter=No`, or if an earlier
  change has the same cell. Two changes can share a cell if they're for different attributes.

### Removals

- Just the named empty node goes, and the others stay in order after their words.
- The basic links stay, and so do the other rows' forms, tags and MISC attributes. Renumbering `CopyOf`
  and `CxnElt` is only tested, and so is that the rest of MISC is written exactly as it was.
- Just the enhanced links to that node go. Each other one keeps its label, and leads to the same row.
- A DEPS that loses a link is sorted, without repeats, and any other keeps its order. A word that loses
  its last link has just its basic one.
- If the sentence is there, a removal is refused exactly when the ID isn't an empty node's, another
  row's MISC refers to the node, the node has an `Entity`, a DEPREL with a `|` would go into DEPS, or
  another row would be cut off. It gives the first of those reasons, with exactly the rows at fault. The
  order of the cut-off rows is only tested, and so is that no row is listed twice.

### The written file

- It has just each sentence's comments and the rows that `rows` gives, each with its ten columns in order.
- The words' IDs count up from 1, and their FORM, HEAD and DEPREL are the sentence's, so they're the
  same tree.
- The forms, the ranges and `SpaceAfter=No` spell the sentence's text, with one space for each gap.
- The rest is only tested, in `rows` as well as in the file: that the tags, DEPS, the rest of MISC and the
  empty nodes are the sentence's. So is that the file can be read back, which needs values with no tab or
  line break, and a text comment for any gap that isn't one space.

### Crashes

- Reading, checking and writing never panic, and always end.
- Edits always end too, and can only panic at one check: that a reference is to a row of its own
  sentence. That reading and corrections refuse any other reference is only tested. If that check failed,
  the wrapper would throw `conllu::Stopped`, and keep the document.

## The tests in detail

All of the following is only tested.

- Tests check which sentences reading accepts, that they come back as they were, and that they agree with
  their text comments. They check that a cut inside a row is noticed, and that `check` agrees with
  `Document`'s constructor. Damaged files are compared with a plain judge of the format, which also judges
  the files that careless edits write.
- Random splits, joins and removals are compared with a plain model that has every column, and what they
  write is read again. That covers renumbering the references in MISC, the comment that a split may add,
  and what a split or a join does with tags and the rest of MISC. It also covers the relations and DEPS of
  new pieces, the form of words joined inside a multiword token, and the order of DEPS after a join.
- Tests check that a split or an agreed join keeps each value whole, and that a split leaves
  `CorrectSpaceAfter` and `SpacesAfter` at the same gap. Each kind of edit is also tried on every short
  MISC, with odd bars.
- Tests check that a join's list of losses is exact and in row order, which values survive an agreed loss,
  and that no `CorrectForm` or `Translit` does. They check your own values, and how the lists in `CxnElt`
  are combined. Besides the model, drawn sentences have the listed values taken out, and then have to join
  in the same way without an agreement.
- Tests check which values a correction accepts, where it puts an attribute, and that the corrected file can
  be read again. Random corrections, between splits and joins, are compared with a plain model that edits
  the written cells, and asks the plain judge what can be read.
- Tests check that a join leaves out the enhanced links that repeat a discarded one, wherever it safely can.
- Tests check which reason a refusal gives, where the proofs don't say.
- Tests check that a plan is refused if it has been used, or was made for a sentence that differs in any way.
- test/hosts.sh builds and runs the C++ wrapper, the caller and this page's examples. The wrapper's tests
  make a call panic, and make memory run out at each allocation of sample calls, and the document has to
  survive. They also count the memory that each of those calls keeps.

To run all the proofs and tests, use `stet prove --thorough` and then `stet test --thorough --scripts`.
