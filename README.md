# conllu

A library for C++ programs that reads and writes [CoNLL-U](https://universaldependencies.org/format.html).
It checks each sentence's tree and spacing, splits and joins words, renumbers every reference,
corrects links and labels, and removes empty nodes. It handles multiword tokens and enhanced links.
The caller keeps the files and the screen.

## Build it

    stet release conllu.stet --lib c -o dist/c
    cc -O2 -c dist/c/conllu_rt.c -o dist/conllu_rt.o
    cc -O2 -c dist/c/conllu_try.c -o dist/conllu_try.o
    c++ -std=c++17 -O2 -iquote dist/c hosts/cpp/annotate.cpp dist/*.o dist/c/libconllu.a -pthread -o dist/annotate

That last line builds a small caller. Put your own source in its place, with `-iquote hosts/cpp`.

    dist/annotate text < examples/sample.conllu
    dist/annotate split 0 2 multiword a "el 3 det" < examples/sample.conllu
    dist/annotate join 1 3 4 < examples/sample.conllu
    dist/annotate correct 1 3 DEPREL compound 3 FEATS+ Degree=Pos < examples/sample.conllu
    dist/annotate remove 1 6.1 < examples/sample.conllu

If a join would lose annotation, the caller lists it and prints no file. To go ahead, add `agree`,
and any values of your own, as in `join 0 1 2 agree "Entity=(e1-place)"`.

`correct` takes a row's ID, a column and a value for each change. `FEATS+` and `MISC+` set one
attribute, and `FEATS-` and `MISC-` remove one by name.

## Call it

A sentence is named by its index, from 0, and a word by its ID, from 1.

```cpp
#include <iostream>
#include <iterator>

#include "conllu.hpp"

int main() {
  std::string file(std::istreambuf_iterator<char>(std::cin), {});  // examples/sample.conllu
  conllu::Document document(file);  // This throws a ReadError, with the line, at a bad sentence.

  // "al" becomes "a" and "el", under a range row. "a" keeps the link, and "el" depends on "mar".
  document.split(0, 2, conllu::Into::multiword,
                 {{"a", {}, conllu::Tags{"a", "ADP"}},
                  {"el", conllu::Attachment{3, "det"}, conllu::Tags{"el", "DET"}}});

  try {
    document.join(1, 4, 5);  // "York" depends on "saw", but "and" depends on "Al".
  } catch (const conllu::Refused &refused) {
    if (refused.kind != conllu_Refusal_different_heads) throw;
    document.join(1, 4, 5, refused.choices[0]);  // An editor would ask which link to keep.
  }

  std::cout << document.write();
}
```

`Into::tokens` splits a word into separate tokens, such as "can" and "not". `rows`, `comments` and
`text` give what a screen shows, and `conllu::check` lists all of a file's bad sentences.
hosts/cpp/conllu.hpp has the whole interface, and NOTES.md says what an edit does with each column.

A join doesn't lose annotation without asking. It's refused if two of its rows give one MISC name
different values, if a `NewPar`, `SpacesBefore` or `SpacesAfter` lies between its words, or if it
replaces a range row that has FEATS. The other words' tags and relations go without asking.

```cpp
try {
  document.join(0, 1, 2);  // "New" has Entity=(e1-place, and "York" has Entity=e1).
} catch (const conllu::Refused &refused) {
  if (refused.kind != conllu_Refusal_would_lose) throw;
  // An editor would show `refused.losses`, which has each value and its row's ID, and ask.
  document.join(0, 1, 2, {}, {}, conllu::Agreement{{"Entity=(e1-place)"}});
}
```

With an empty `Agreement{}`, the kept word's value wins, and then the leftmost. The library doesn't
read coreference brackets, so it can't merge two `Entity` values. The caller supplies the merged one.

A correction changes cells of one sentence, and makes all of its changes or none. The tree is only
judged after them all, so the root can move. IDs and values are as the file would have them, and
`conllu::to_string(row.id)` gives the ID of one of `rows`.

```cpp
try {
  document.correct(1, {{"4", conllu_Column_relation, "obl"},
                       {"4", conllu_Column_deps, "2:obl:in"},
                       {"6.1", conllu_Column_feats, "Mood=Ind", conllu::Action::set},
                       {"2", conllu_Column_feats, "Tense", conllu::Action::remove}});
} catch (const conllu::Refused &refused) {
  // An editor would mark `refused.cell` if the kind is bad_change, and `refused.rows` if it's
  // cycle, several_roots or cuts_off.
  std::cerr << refused.what() << "\n";
}
```

When a word gets a different HEAD or DEPREL, its enhanced links to the old head follow, and take any
new DEPREL as their label. The library doesn't work out labels such as `nmod:with`, so the caller
supplies them by giving that word's DEPS too.

A removal takes out one empty node, with the enhanced links to it, and renumbers the later nodes after
the same word. A word that loses its last link gets its basic link as its DEPS.

```cpp
try {
  document.remove(1, "6.1");
} catch (const conllu::Refused &refused) {
  // An editor would mark `refused.rows` if the kind is referred_to, bar_in_relation or cuts_off.
  std::cerr << refused.what() << "\n";
}
```

It's refused while another row's `CopyOf` or `CxnElt` refers to the node. So it is if a DEPREL with a
`|` would go into DEPS, or if the enhanced links would no longer reach a row from the root. Correct the
listed rows first, and then remove the node.

A document is held in memory. A million words take about 2 seconds to read and write, and 0.8 GB.
An edit only works on its own sentence.

If the library runs out of memory, the wrapper throws `conllu::Stopped`, and the document is as it
was. The call's memory is given back, apart from what it took for the one sentence that it was reading
or editing. A program that calls conllu.h directly gets the same safety by taking the wrapper's steps:
it reads a file one block at a time, and edits with `plan_split`, `plan_join`, `plan_correction` or
`plan_removal`, and then `apply`.

## What's proved

These hold for every file and every request, as long as there's enough memory.

**The sentences in memory**

- Each sentence has exactly one root and no cycle in its basic links, once it's read and after any
  edit. Its multiword tokens have two or more words, and its empty nodes are numbered in order.
- No edit changes the sentence's text, or any comment that it has. `text` gives what the sentence's
  tokens and gaps spell.
- After a split or a join, each other word has the same form, and its HEAD is the same word, or what
  took that word's place. A split's main piece has the word's head, and the other pieces have the ones
  that were asked for. A joined word has the chosen word's head.
- After those, each empty node stays after its word, or after the last piece or the joined word. The
  other rows and a split's main piece keep their relations, and their DEPS lead to the same rows.
- A joined word has the relation of the kept word, which is the chosen one, or else the leftmost whose
  link leads out. Its DEPS all come from its words. It only loses those among them, and those of the
  other words that lead to their own word's head.
- A row that the enhanced links reach from the root is still reached after any edit. That includes a
  split's main piece, and a joined word if any of its words was reached, but not a removed node.
- Without an agreement, a join is only accepted if no range row that it replaces has FEATS, no mark of
  a paragraph or of spaces lies between its words, and at most one of its rows has an `Entity`. The
  joined word then has every MISC attribute of those rows. That leaves out `SpaceAfter`, which the text
  covers, and `CopyOf` and `CxnElt`, which are only tested.
- A join is only refused for a loss if there's no agreement, and nothing else is wrong with it. The
  list isn't empty, and each value in it is on a replaced row, and is a range row's feature, lies between
  the words or clashes with another. That the list is exactly what would go is only tested.
- A join of words that depend on different outside words is refused unless a link is chosen, and a
  choice is never asked for otherwise. At least one choice is offered, and once any loss is agreed, the
  join is accepted with each of those and with no other. Only a chosen link is ever refused for making
  a cycle.
- With any loss agreed, a split or a join is accepted exactly when it names words that are there, has
  valid values, and keeps the text, the multiword tokens and the tree. A split also needs two or more
  pieces, of which one is the main one. Judging the values, including a joined form and the attributes
  that a caller gives, and whether pieces spell a word, is only tested.
- A correction gives each cell that it names the value that was asked for. Where it sets or removes
  attributes, the cell has the ones that were set, and just the old ones whose names weren't given.
  Their order is only tested, and so is parsing an ID, a HEAD or a DEPS, and telling an attribute's name.
- It changes no other cell and no comment, except that a word's enhanced links to its old head follow
  its HEAD and DEPREL, unless its DEPS is given. A DEPS that changes is sorted, without repeats.
- A correction of a sentence that's there is refused exactly when a change is bad, or there would be a
  cycle, several roots or a row that's cut off. It gives the first of those, with the earliest bad
  change or exactly the rows at fault. That covers which cells can change, `SpaceAfter=No` and two
  changes to one cell. Judging a value otherwise is only tested, as is the order of the cut-off rows.
- A removal takes out just the empty node that's named, and the others stay in order after their words.
  The basic links stay, and so do the other rows' forms, tags and MISC attributes. That leaves out
  `CopyOf` and `CxnElt`, whose renumbering is only tested, as is that the rest of MISC is exactly as it was.
- It drops just the enhanced links to that node, and each other one keeps its label and leads to the
  same row. A DEPS that loses a link is sorted, without repeats, and any other keeps its order. A word
  that loses its last link has just its basic one.
- A removal from a sentence that's there is refused exactly when the ID isn't an empty node's, another
  row's MISC refers to the node, a DEPREL with a `|` would go into DEPS, or another row would be cut off.
  It gives the first of those, with exactly the rows at fault. Parsing the ID and finding the references
  in a MISC cell are only tested, as are the order of the cut-off rows and that no row is listed twice.
- A refused edit changes nothing, and no edit changes another sentence.

**The written file**

- It has just each sentence's comments and rows, with each row's ten columns in order.
- The words' IDs count up from 1, and their FORM, HEAD and DEPREL are the sentence's, so they're the
  same tree.
- The forms, the ranges and `SpaceAfter=No` spell the sentence's text, with one space for each gap.
- This stops short of reading the file back. That no value has a tab or a line break is only tested,
  and so is that the text comment gives any gap that isn't one space.

**Crashes**

- Reading, checking and writing never panic, and always end.
- So do splitting, joining, correcting and removing, apart from one check that's made as they run: that
  a reference is to a row of its own sentence. Any other should already have been refused, in the file or
  in a change. If that check failed, the wrapper would throw `conllu::Stopped`, and keep the document.

## What's only tested

- Reading: which sentences are accepted, that they come back as they were, the check against the text
  comment, and that `check` agrees with `Document`'s constructor. Damaged files are compared with a
  plain judge of the format, which also judges the files that careless edits write. No real treebank
  or official validator has been tried.
- Renumbering the references in MISC, writing DEPS and the empty nodes' rows, the comment that a split
  may add, what happens to tags and the rest of MISC, the relations and DEPS of new pieces, and the
  order of DEPS after a join. Random splits, joins and removals are compared with a plain model that
  has every column, and what they write is read again.
- That a join's list of losses is exact and in row order, which values survive an agreed loss, the
  caller's own values, and combining the lists in `CxnElt`. Besides the model, drawn sentences have the
  listed values taken out, and then have to join in the same way without an agreement.
- Which values a correction accepts, where it puts an attribute, and that the corrected file can be read
  again. Random corrections, between splits and joins, are compared with a plain model that edits the
  written cells, and asks the plain judge what can be read.
- That a join leaves out the enhanced links that repeat a discarded one, wherever it safely can.
- Which reason a refusal gives, apart from those above.
- That a plan is refused if it has been used, or was made for a sentence that differs in any way.
- The C++ wrapper and the caller, which test/hosts.sh builds and runs. Its tests make a call panic,
  and make memory run out at each allocation of sample calls, and the document has to survive.
  They also count the memory that each of those calls keeps.
