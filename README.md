# conllu

A library for C++ programs that reads and writes [CoNLL-U](https://universaldependencies.org/format.html).
It checks each sentence's tree and spacing, splits and joins words, renumbers every reference,
corrects links and labels, and removes empty nodes. It handles multiword tokens and enhanced links.
The caller keeps the files and the screen.

## Build it

    stet release conllu.stet --lib c -o dist/c
    cc -O2 -c dist/c/conllu_rt.c -o dist/conllu_rt.o
    cc -O2 -c dist/c/conllu_try.c -o dist/conllu_try.o
    c++ -std=c++17 -O2 -iquote dist/c hosts/cpp/annotate.cpp dist/*.o dist/c/libconllu.a -pthread -o dist/annotate

That last line builds a small caller. Put your own source in its place, with `-iquote hosts/cpp`.

    dist/annotate text < examples/sample.conllu
    dist/annotate split 0 2 multiword a "el 3 det" < examples/sample.conllu
    dist/annotate join 1 3 4 < examples/sample.conllu
    dist/annotate correct 1 3 DEPREL compound 3 FEATS+ Degree=Pos < examples/sample.conllu
    dist/annotate remove 1 6.1 < examples/sample.conllu

If a join would lose annotation, the caller lists it and prints no file. To go ahead, add `agree`,
and any values of your own, as in `join 0 1 2 agree "Entity=(e1-place)"`.

`correct` takes a row's ID, a column and a value for each change. `FEATS+` and `MISC+` set one
attribute, and `FEATS-` and `MISC-` remove one by name.

## Call it

A sentence is named by its index, from 0, and a word by its ID, from 1.

```cpp
#include <iostream>
#include <iterator>

#include "conllu.hpp"

int main() {
  std::string file(std::istreambuf_iterator<char>(std::cin), {});  // examples/sample.conllu
  conllu::Document document(file);  // This throws a ReadError, with the line, at a bad sentence.

  // "al" becomes "a" and "el", under a range row. "a" keeps the link, and "el" depends on "mar".
  document.split(0, 2, conllu::Into::multiword,
                 {{"a", {}, conllu::Tags{"a", "ADP"}},
                  {"el", conllu::Attachment{3, "det"}, conllu::Tags{"el", "DET"}}});

  try {
    document.join(1, 4, 5);  // "York" depends on "saw", but "and" depends on "Al".
  } catch (const conllu::Refused &refused) {
    if (refused.kind != conllu_Refusal_different_heads) throw;
    document.join(1, 4, 5, refused.choices[0]);  // An editor would ask which link to keep.
  }

  std::cout << document.write();
}
```

`Into::tokens` splits a word into separate tokens, such as "can" and "not". `rows`, `comments` and
`text` give what a screen shows, and `conllu::check` lists all of a file's bad sentences.
hosts/cpp/conllu.hpp has the whole interface, and NOTES.md says what an edit does with each column.

If a file's last row has no line feed after it, that sentence is refused as cut short. The empty line after
it is optional, so a cut at a line's end can go unnoticed, if what's left is still a good file.

A join doesn't lose annotation without asking. It's refused if two of its rows give one MISC name
different values, if a `NewPar`, `SpacesBefore`, `SpacesAfter` or `CorrectSpaceAfter` lies between its
words, if any of its rows has a `CorrectForm` or a `Translit`, or if it replaces a range row that has
FEATS. The other words' tags and relations go without asking.

```cpp
try {
  document.join(0, 1, 2);  // "New" has Entity=(e1-place, and "York" has Entity=e1).
} catch (const conllu::Refused &refused) {
  if (refused.kind != conllu_Refusal_would_lose) throw;
  // An editor would show `refused.losses`, which has each value and its row's ID, and ask.
  document.join(0, 1, 2, {}, {}, conllu::Agreement{{"Entity=(e1-place)"}});
}
```

With an empty `Agreement{}`, the kept word's value wins, and then the leftmost. The library doesn't
read coreference brackets, so it can't merge two `Entity` values. The caller supplies the merged one.

A `CorrectForm` or a `Translit` only spells its own row, so an agreed join drops them all. The caller can
give a value for either name if a replaced row has it. A split leaves them with the main piece, unchanged,
so they may need a correction.

A correction changes cells of one sentence, and makes all of its changes or none. The tree is only
judged after them all, so the root can move. IDs and values are as the file would have them, and
`conllu::to_string(row.id)` gives the ID of one of `rows`.

```cpp
try {
  document.correct(1, {{"4", conllu_Column_relation, "obl"},
                       {"4", conllu_Column_deps, "2:obl:in"},
                       {"6.1", conllu_Column_feats, "Mood=Ind", conllu::Action::set},
                       {"2", conllu_Column_feats, "Tense", conllu::Action::remove}});
} catch (const conllu::Refused &refused) {
  // An editor would mark `refused.cell` if the kind is bad_change, and `refused.rows` if it's
  // cycle, several_roots or cuts_off.
  std::cerr << refused.what() << "\n";
}
```

When a word gets a different HEAD or DEPREL, its enhanced links to the old head follow, and take any
new DEPREL as their label. The library doesn't work out labels such as `nmod:with`, so the caller
supplies them by giving that word's DEPS too.

A removal takes out one empty node, with the enhanced links to it, and renumbers the later nodes after
the same word. A word that loses its last link gets its basic link as its DEPS.

```cpp
try {
  document.remove(1, "6.1");
} catch (const conllu::Refused &refused) {
  // An editor would mark `refused.rows` if the kind is referred_to, has_entity, bar_in_relation or
  // cuts_off.
  std::cerr << refused.what() << "\n";
}
```

It's refused while another row's `CopyOf` or `CxnElt` refers to the node, or while the node has an
`Entity`. So it is if a DEPREL with a `|` would go into DEPS, or if the enhanced links would no longer reach
a row from the root. Correct the listed rows first, and then remove the node.

Apart from what a join and a removal refuse, coreference brackets are the caller's to mend. A split leaves
them with the main piece, and no edit renumbers a position inside one, such as the 3 in `(e1-place-3`.

A value in MISC can end in bars, so `Gloss=||A=1` has `Gloss=|` and `A=1`. Every edit treats such a value
as a whole, and a correction or an agreement can give one. A bar anywhere else separates two attributes, so
`Gloss=he|she` is `Gloss=he` and `she`, and an edit treats each by itself. A bar after `SpaceAfter`,
`CopyOf` or `CxnElt` isn't part of its value.

A document is held in memory. A million words take about 2 seconds to read and write, and 0.8 GB.
An edit only works on its own sentence.

If the library runs out of memory, the wrapper throws `conllu::Stopped`, and the document is as it
was. The call's memory is given back, apart from what it took for the one sentence that it was reading
or editing. A program that calls conllu.h directly gets the same safety by taking the wrapper's steps:
it reads a file one block at a time, and edits with `plan_split`, `plan_join`, `plan_correction` or
`plan_removal`, and then `apply`.

## What's proved

These hold for every file and every request, as long as there's enough memory. Two gaps are shared:

- The rules for edits are about the sentences in memory. That reading gives what the file says is only
  tested, and so is much of writing: see "The written file".
- Understanding a cell's text is only tested. That means parsing an ID, a HEAD or a DEPS, finding an
  attribute's name or the references in MISC, and judging whether a value is valid.

Where these rules say that a MISC attribute is kept, set or removed, that covers any bars at its end.

**Every edit**

- Each sentence has exactly one root and no cycle in its basic links, once it's read and after any
  edit. Its multiword tokens have two or more words, and its empty nodes are numbered in order.
- No edit changes the sentence's text, or any comment that it has. `text` gives what the sentence's
  tokens and gaps spell.
- A row that the enhanced links reach from the root is still reached after any edit, unless it's the
  removed node. A split word goes on as its main piece, and joined words as the new word.
- A refused edit changes nothing, and no edit changes another sentence.

**Splits and joins**

- Each other word keeps its form and its head. If that head was split or joined, the word now depends
  on the main piece or the joined word.
- The other rows keep their relations, and their DEPS lead to the same rows. Each empty node stays after
  its word, or after the last piece or the joined word.
- A split's main piece has the word's head, relation and DEPS. The other pieces have the heads that were
  asked for.
- A joined word has the head and relation of the kept word. That's the chosen one, or else the leftmost
  that depends on an outside word.
- A joined word has its words' enhanced links, and no new ones. Only two kinds can go: a link between
  the joined words, and a link from a word that isn't kept to that word's own head.
- A split or a join is accepted exactly when it names words that are there, has valid values, and keeps
  the text, the multiword tokens and the tree. A split also needs two or more pieces, with one main piece,
  and a join may need a choice or an agreement, as below. Whether pieces spell a word is only tested.

**When a join asks first**

- If its words depend on different outside words, it's refused unless a link is chosen. It never asks
  for a choice otherwise, and only a chosen link is ever refused for making a cycle.
- When it asks, it offers at least one choice. Once any loss is agreed, it's accepted with each of those
  and with no other.
- Without an agreement, the joined word has every MISC attribute of the rows that it replaces. That
  leaves out `SpaceAfter`, which the text covers, and `CopyOf` and `CxnElt`, which are only tested.
- Without an agreement, it's refused if it replaces a range row that has FEATS, if a `NewPar`,
  `SpacesBefore`, `SpacesAfter` or `CorrectSpaceAfter` lies between its words, if two of its rows have an
  `Entity`, or if any has a `CorrectForm` or a `Translit`.
- It only asks about a loss if there's no agreement, and nothing else is wrong with it. It then lists at
  least one value. Each is from a replaced row, and is a range row's feature, a `CorrectForm` or a
  `Translit`, or else lies between the words or clashes with another. That the list is exactly what would
  go is only tested.

**Corrections**

- Each cell that's named gets the value that was asked for. A DEPS that changes is sorted, without repeats.
- No other cell changes, except that a word's enhanced links to its old head follow its new HEAD and
  DEPREL, unless its DEPS is given.
- An attribute that's set is there afterwards, and one that's removed is gone. Their order is only tested.
- The cell's other attributes stay. That's proved for FEATS, and for the MISC of an empty node or of a
  word inside a multiword token. For the MISC of an ordinary word or a range row, it's only tested.
- If the sentence is there, a correction is refused exactly for a bad change, a cycle, several roots or a
  row that would be cut off. It gives the first of those reasons, with the earliest bad change or exactly
  the rows at fault. The order of the cut-off rows is only tested.
- A change is refused if its cell can't change, if it adds or removes `SpaceAfter=No`, or if an earlier
  change has the same cell. Two changes can share a cell if they're for different attributes.

**Removals**

- Just the named empty node goes, and the others stay in order after their words.
- The basic links stay, and so do the other rows' forms, tags and MISC attributes. Renumbering `CopyOf`
  and `CxnElt` is only tested, and so is that the rest of MISC is written exactly as it was.
- Just the enhanced links to that node go. Each other one keeps its label, and leads to the same row.
- A DEPS that loses a link is sorted, without repeats, and any other keeps its order. A word that loses
  its last link has just its basic one.
- If the sentence is there, a removal is refused exactly when the ID isn't an empty node's, another
  row's MISC refers to the node, the node has an `Entity`, a DEPREL with a `|` would go into DEPS, or
  another row would be cut off. It gives the first of those reasons, with exactly the rows at fault. The
  order of the cut-off rows is only tested, and so is that no row is listed twice.

**The written file**

- It has just each sentence's comments and the rows that `rows` gives, each with its ten columns in order.
- The words' IDs count up from 1, and their FORM, HEAD and DEPREL are the sentence's, so they're the
  same tree.
- The forms, the ranges and `SpaceAfter=No` spell the sentence's text, with one space for each gap.
- The rest is only tested, in `rows` as well as in the file: that the tags, DEPS, the rest of MISC and the
  empty nodes are the sentence's. So is that the file can be read back, which needs values with no tab or
  line break, and a text comment for any gap that isn't one space.

**Crashes**

- Reading, checking and writing never panic, and always end.
- Edits always end too, and can only panic at one check: that a reference is to a row of its own
  sentence. That reading and corrections refuse any other reference is only tested. If that check failed,
  the wrapper would throw `conllu::Stopped`, and keep the document.

## What's only tested

- Reading: which sentences are accepted, that they come back as they were, the check against the text
  comment, that a cut inside a row is noticed, and that `check` agrees with `Document`'s constructor.
  Damaged files are compared with a plain judge of the format, which also judges the files that careless
  edits write. No real treebank or official validator has been tried.
- Renumbering the references in MISC, the comment that a split may add, what a split or a join does
  with tags and the rest of MISC, the relations and DEPS of new pieces, the form of words joined inside a
  multiword token, and the order of DEPS after a join. Random splits, joins and removals are compared
  with a plain model that has every column, and what they write is read again.
- That a split or an agreed join keeps each value whole, and that a split leaves `CorrectSpaceAfter` and
  `SpacesAfter` at the same gap. Each kind of edit is also tried on every short MISC, with odd bars.
- That a join's list of losses is exact and in row order, which values survive an agreed loss, that no
  `CorrectForm` or `Translit` does, the caller's own values, and combining the lists in `CxnElt`. Besides
  the model, drawn sentences have the listed values taken out, and then have to join in the same way
  without an agreement.
- Which values a correction accepts, where it puts an attribute, and that the corrected file can be read
  again. Random corrections, between splits and joins, are compared with a plain model that edits the
  written cells, and asks the plain judge what can be read.
- That a join leaves out the enhanced links that repeat a discarded one, wherever it safely can.
- Which reason a refusal gives, apart from those above.
- That a plan is refused if it has been used, or was made for a sentence that differs in any way.
- The C++ wrapper and the caller, which test/hosts.sh builds and runs. Its tests make a call panic,
  and make memory run out at each allocation of sample calls, and the document has to survive.
  They also count the memory that each of those calls keeps.
