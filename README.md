# conllu

A library for C++ programs that reads and writes [CoNLL-U](https://universaldependencies.org/format.html).
It checks each sentence's tree and spacing, splits and joins words, and renumbers every reference.
It handles multiword tokens, empty nodes and enhanced links. The caller keeps the files and the screen.

## Build it

    stet release conllu.stet --lib c -o dist/c
    cc -O2 -c dist/c/conllu_rt.c -o dist/conllu_rt.o
    cc -O2 -c dist/c/conllu_try.c -o dist/conllu_try.o
    c++ -std=c++17 -O2 -iquote dist/c hosts/cpp/annotate.cpp dist/*.o dist/c/libconllu.a -pthread -o dist/annotate

That last line builds a small caller. Put your own source in its place, with `-iquote hosts/cpp`.

    dist/annotate text < examples/sample.conllu
    dist/annotate split 0 2 multiword a "el 3 det" < examples/sample.conllu
    dist/annotate join 1 3 4 < examples/sample.conllu

## Call it

A sentence is named by its index, from 0, and a word by its ID, from 1.

```cpp
#include <iostream>
#include <iterator>

#include "conllu.hpp"

int main() {
  std::string file(std::istreambuf_iterator<char>(std::cin), {});  // examples/sample.conllu
  conllu::Document document(file);  // This throws a ReadError, with the line, at a bad sentence.

  // "al" becomes "a" and "el", under a range row. "a" keeps the link, and "el" depends on "mar".
  document.split(0, 2, conllu::Into::multiword,
                 {{"a", {}, conllu::Tags{"a", "ADP"}},
                  {"el", conllu::Attachment{3, "det"}, conllu::Tags{"el", "DET"}}});

  try {
    document.join(1, 4, 5);  // "York" depends on "saw", but "and" depends on "Al".
  } catch (const conllu::Refused &refused) {
    if (refused.kind != conllu_Refusal_different_heads) throw;
    document.join(1, 4, 5, refused.choices[0]);  // An editor would ask which link to keep.
  }

  std::cout << document.write();
}
```

`Into::tokens` splits a word into separate tokens, such as "can" and "not". `rows`, `comments` and
`text` give what a screen shows, and `conllu::check` lists all of a file's bad sentences.
hosts/cpp/conllu.hpp has the whole interface, and NOTES.md says what an edit does with each column.

A document is held in memory. A million words take about 2 seconds to read and write, and 0.8 GB.
An edit only works on its own sentence.

## What's proved

These are about the sentences that a document holds in memory, for every request.

- Each sentence has exactly one root and no cycle in its basic links, once it's read and after any edit.
- A split or a join never changes the sentence's text.
- After an edit, each other word has the same form, and its HEAD is the same word, or what took that
  word's place. A split's main piece has the word's head, and the other pieces have the ones that
  were asked for. A joined word has the chosen word's head.
- A join of words that depend on different outside words is refused unless a link is chosen, and a
  choice is never asked for otherwise. Only a chosen link is ever refused for making a cycle.
- A refused edit changes nothing, and no edit changes another sentence.

## What's only tested

- Reading and writing the file, including the ranges' IDs and the check against the text comment.
- That good sentences and good edits are accepted, and the other reasons for a refusal.
- Renumbering DEPS, empty nodes and the references in MISC, and what happens to tags, relations and
  MISC. Random runs of edits are compared with a plain model, though tags and most of MISC only have
  examples.
- The C++ wrapper and the caller, which test/hosts.sh builds and runs.

Some of the library's indexes and sums are checked as it runs. If one of those checks fails, or
memory runs out, the wrapper throws `conllu::Stopped`, and the document is as it was.
