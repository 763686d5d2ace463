# Notes

## Open questions about the spec
There are none.

## Rules that must always hold
1. **One tree.** Every sentence that's accepted has exactly one root and no cycle in its basic links, and
   it still does after any edit: a split, a join, a correction or a removal.
2. **Same text.** No edit changes the text of the sentence, and a correction or a removal never changes
   the comments.
3. **No guessing.** A join never picks between different outside words for me. It's refused unless I
   choose the link, and it's accepted with any choice that I'm offered, once I've agreed to any loss.
4. **References follow their rows.** After an edit, every reference in the file still points to the row
   that it pointed to before, apart from those that a correction names and the enhanced links that follow
   them. A removal only drops the removed row's own references, and the enhanced links to it.
5. **All or nothing.** An edit that's refused changes nothing, and no edit changes another sentence.
   Through the C++ wrapper, an edit that runs out of memory changes nothing either, and a call that runs
   out keeps no more than one sentence's worth, so I can still save.
6. **Safe to save.** What's written can be read again, and what I didn't edit comes back as it was.
7. **Still reached.** A row that the enhanced links reach from the root is still reached after any edit,
   unless it's the removed node. A joined word counts as reached before if any of its words was. A split
   word goes on as its main piece alone, so another piece is only reached if its head is.
8. **No silent loss.** A join never loses a MISC value or a range row's FEATS unless I agree. Every other
   refusal comes first, so the same join is accepted once I do. The refusal lists exactly what would go:
   each attribute and feature by itself, once for each row that loses it. Values are compared and listed
   as they're written before the join, so two in `CopyOf` clash even if it would make them the same.
   These count as lost:
   - A value whose name goes to another row, unless an equal one survives. An `Entity` is lost even then,
     since each is a bracket.
   - A `NewPar`, `SpacesBefore`, `SpacesAfter` or `CorrectSpaceAfter` between the words. An inner
     `SpaceAfter=No` isn't a loss.
   - Every `CorrectForm` and `Translit` on a replaced row, so the joined word only has one that I give.
   - A replaced range row's FEATS.
9. **A correction does what I ask.** It gives each cell that I name what I asked for, and changes nothing
   else but the enhanced links that follow. It makes all of its changes or none.
10. **A refused correction says why.** If the sentence is there, it's only refused for a bad change, a
    cycle, several roots or rows that would be cut off, and for the first of those that applies. It names
    the row and column of the earliest bad change, or else lists every word on a cycle, the roots or the
    cut-off rows, in row order. A change is bad if:
    - Its row isn't there, its column can't change, or reading would refuse its value in that row.
    - It sets or removes anything but one attribute or name in FEATS or MISC.
    - It adds or removes `SpaceAfter=No` in MISC, even on the last token.
    - An earlier change has its cell, unless both are for single attributes with different names.
    - It's a new DEPREL with a `|`, and an enhanced link would take that as its label.
11. **A removal takes one node.** It takes out just the empty node that I name, with all its cells, and
    never changes the basic links.
12. **A refused removal says why.** It gives the first of these that applies. The last four list exactly
    the rows at fault, once each, in row order and by the IDs that they have now.
    - The sentence isn't there.
    - The ID isn't an empty node's as the file has it, so `5.01` isn't `5.1`.
    - Other rows refer to the node in `CopyOf` or `CxnElt`.
    - The node has an `Entity`, whatever its value. The row at fault is its own.
    - A word would get its basic link as its DEPS, and its DEPREL has a `|`.
    - Rows would be cut off from the root, because another empty node only hangs from this one, or a
      word's remaining links or its basic link don't lead there. No link is added to avoid that.
13. **Whole values.** No edit changes or drops part of a MISC value that it keeps, apart from renumbering
    references.
14. **No half rows.** A file is never accepted if its last line has no line feed and doesn't start with
    `#`, even if it's a lone CR. That sentence is refused as cut short, at that line, whatever else is
    wrong with it.

## Other rules

### Reading
- CR LF, a byte order mark, extra empty lines and a missing last one are accepted, and are written the
  usual way.
- Tags and relations aren't checked against any list. Enhanced links only have to point to rows that
  exist, and needn't reach every row from the root.
- A text comment is optional. If there is one, any whitespace in it can stand for a gap, and the sentence's
  text has that exact whitespace. `SpacesAfter` isn't part of the text, so without a text comment a gap is
  one space or none.
- `SpaceAfter` can only be `No`, and only on a token's own row.
- A range row can only have FORM, FEATS and MISC, and no reference in its MISC.
- The references are HEAD, DEPS, the IDs of ranges and empty nodes, and `CopyOf` and `CxnElt` in MISC. If
  an item of those two starts with a digit, the whole value has to be a list of references, or the sentence
  is refused. `CopyOf=-1` is just text, and so is a number in any other attribute or a comment.

### Bars in FEATS and MISC
- In MISC, an attribute with no `=` can end in bars too, so `A|` has the name `A`. In FEATS, every bar
  separates two items.
- `SpaceAfter`, `CopyOf` and `CxnElt` can't be given with a bar. Stray bars after one of them go if it's set
  or removed, or if its row is split or joined.

### Splits
- The word's MISC stays with the main piece, apart from the attributes about the gaps around it: `NewPar`,
  `SpacesBefore`, `SpaceAfter`, `SpacesAfter` and `CorrectSpaceAfter`. Those go to the range row if the
  split makes one, and otherwise to the first or the last piece.
- If the word has DEPS, each piece but the main one gets its basic link as its DEPS.
- A split at whitespace other than one space adds a text comment, after the others, to a sentence that has
  none.

### Joins
- A join takes whole tokens, whose gaps become part of the form, or words inside one multiword token, whose
  forms are run together. It's refused if it would cut a multiword token, or put a tab in a form.
- The link that's kept has to lead out of the joined words, and the root's 0 counts as an outside word. One
  that would make a cycle is refused, and isn't among the choices. So a refusal may list just one, and the
  caller still has to choose it.
- A joined word's enhanced link that repeats a discarded basic link, by leading to the same word, goes
  whatever its label. All of those stay if the kept word has no enhanced link to an outside row, or if a
  row would otherwise be cut off from the root. DEPS that a join affects are sorted, without repeats.
- Lists of references in `CxnElt` don't clash. The joined word has one list with all their items, the kept
  word's first and then from left to right, without repeats once they're renumbered. A `CxnElt` that's just
  text does clash with a list, and if it wins, the lists are lost.
- A value that the caller gives has to be one attribute, and the only one for its name, which can't be
  `CopyOf` or `CxnElt`. A bad one is refused before any choice of link is offered.
  - The name has to clash: two of the replaced rows give it different values, or both have an `Entity`.
    The value takes the place of the one that would have survived.
  - A `CorrectForm` or a `Translit` needn't clash. It goes last, even after `SpaceAfter=No`, and two of
    them go in the order given.

### Corrections
- A correction can change a word's LEMMA, UPOS, XPOS, FEATS, HEAD, DEPREL, DEPS and MISC, and its FORM
  inside a multiword token. It can change an empty node's FORM, LEMMA, UPOS, XPOS, FEATS, DEPS and MISC,
  and a range row's FEATS and MISC.
- An empty list, a value that's already there and the removal of an absent name are all accepted.
- An attribute's name in a change isn't empty or `_`, has no `=` or `|`, and can be written in its column.
  One attribute is a name with or without `=` and a value.
- An attribute that's set takes the place of the first with its name, and any others with that name go. A
  new one goes last in MISC, in the order given. In FEATS it goes before the first whose name sorts after
  its own, with A to Z read as lower case, or else last. A feature that's being removed doesn't count for
  that, wherever it is in the list.
- The rest of the cell stays, even an item that's empty or `_`, but removing the only attribute leaves `_`.
- The enhanced links to a word's old head follow it whatever their labels, and keep those if DEPREL is as
  before. A DEPS that's given is used instead even if it's as it was, and one that doesn't change stays as
  it was written.

### Removals
- An empty node that loses its last enhanced link is left with `_` as its DEPS.

### Plans
- A plan can be applied once, to a document that has exactly its sentence at the same index.
