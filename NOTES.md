# Notes

## Open questions about the spec
There are none.

## Rules that must always hold
1. Every sentence that's accepted has exactly one root and no cycle in its basic links, and it still
   does after any edit: a split, a join, a correction or a removal.
2. No edit changes the text of the sentence, and a correction or a removal never changes the comments.
3. A join never picks between different outside words for me. It's refused unless I choose the link,
   and it's accepted with any choice that I'm offered, once I've agreed to any loss.
4. After an edit, every reference in the file still points to the row that it pointed to before,
   apart from those that a correction names and the enhanced links that follow them. A removal only
   drops the removed row's own references, and the enhanced links to it.
5. An edit that's refused changes nothing, and no edit changes another sentence. Through the C++
   wrapper, an edit that runs out of memory changes nothing either, and a call that runs out keeps no
   more than one sentence's worth, so I can still save.
6. What's written can be read again, and what I didn't edit comes back as it was.
7. A row that the enhanced links reach from the root is still reached after any edit. A joined word
   counts as reached before if any of its words was, and a split word goes on as its main piece.
   A removed node is no longer a row.
8. A join never loses a MISC value or a range row's FEATS unless I agree, and its refusal lists
   exactly what would go. Every other refusal comes first, so the same join is accepted once I agree.
   Every `CorrectForm` and `Translit` on a replaced row goes, so the joined word only has one that I give.
9. A correction gives each cell that I name what I asked for, and changes nothing else but the enhanced
   links that follow. It makes all of its changes or none.
10. A correction of a sentence that's there is only refused for a bad change, a cycle, several roots or
    rows that would be cut off, and for the first of those that applies.
11. A removal takes out just the empty node that I name, and never changes the basic links. It's refused
    while another row's `CopyOf` or `CxnElt` refers to that node, and lists exactly those rows. It's
    also refused while the node has an `Entity`, whatever its value, and lists the node's own row.
12. No edit changes or drops part of a MISC value that it keeps, apart from renumbering references.
13. A file whose last line is a row with no line feed after it is never accepted. That sentence is
    refused as cut short, at that line, whatever else is wrong with it.

## Other rules
- **Reading.** CR LF, a byte order mark, extra empty lines and a missing last one are accepted, and
  are written the usual way. Tags and relations aren't checked against any list, and enhanced links
  only have to point to rows that exist. They needn't reach every row from the root.
- For a file that's cut short, any last line that doesn't start with `#` counts as a row, even a lone CR.
- **Spacing.** A text comment is optional. If there is one, any whitespace in it can stand for a gap,
  and the sentence's text has that exact whitespace. `SpaceAfter` can only be `No`, and only on a
  token's own row. `SpacesAfter` isn't part of the text, so without a text comment a gap is one space
  or none.
- **In MISC,** the empty items after an attribute are the end of its value, even if it has no `=`, so `A|`
  has the name `A`. After `SpaceAfter`, `CopyOf` or `CxnElt` they aren't, and those can't be given with a
  bar. Such stray bars go if that attribute is set or removed, or its row is split or joined. In FEATS, an
  empty item is never part of a value.
- **A range row** can only have FORM, FEATS and MISC, and no reference in its MISC.
- **References** are HEAD, DEPS, the IDs of ranges and empty nodes, and `CopyOf` and `CxnElt` in MISC.
  If an item of those two starts with a digit, the whole value has to be a list of references, or the
  sentence is refused. `CopyOf=-1` is just text, and so is a number in any other attribute or a comment.
- **A split** leaves the word's DEPS and MISC with the main piece, apart from the attributes about
  the gaps around it: `NewPar`, `SpacesBefore`, `SpaceAfter`, `SpacesAfter` and `CorrectSpaceAfter`. Those
  go to the range row if the split makes one, and otherwise to the first or the last piece. If the word
  has DEPS, each other piece gets its basic link as its DEPS. Empty nodes that followed the word follow
  its last piece.
- Only a split's main piece counts as the row that was there before. So the enhanced links only reach
  another piece if they reach its head.
- A split's piece can only depend on the main piece or on a word that was already there. A chain of
  three pieces takes two splits.
- A split at whitespace other than one space adds a text comment to a sentence that has none.
- **A join** takes whole tokens, whose gaps become part of the form, or words inside one multiword
  token, whose forms are run together. It's refused if it would cut a multiword token, or put a tab
  in a form.
- **The link that a join keeps** has to lead out of the joined words, and the root's 0 counts as an
  outside word. If several words depend on the same outside word, the leftmost one's relation
  survives, unless the caller chooses another.
- A chosen link that would make a cycle is refused, and isn't among the choices that a refusal lists.
  So the list may have just one, and the caller still has to choose it.
- The joined word has all its words' enhanced links to outside rows, except those that repeat a
  discarded basic link by leading to the same word, whatever their labels. All of those stay too if the
  kept word has none, or if a row would otherwise be cut off from the root. DEPS that a join affects
  are sorted, without repeats. Empty nodes among the words follow the joined word.
- **The joined word's MISC** has the attributes of all the rows that it replaces. Where two have the same
  name, the kept word's wins, and then the leftmost. The other rows' values are lost, unless an equal
  one survives. An `Entity` is lost even then, since each is a bracket. So are a `NewPar`,
  `SpacesBefore`, `SpacesAfter` or `CorrectSpaceAfter` between the words, every `CorrectForm` and
  `Translit`, and a replaced range row's FEATS. An inner `SpaceAfter=No`, and the other words' tags and
  relations, go without asking.
- Values are compared as they're written before the join. So two references in `CopyOf` clash even if
  the join would make them the same.
- Lists of references in `CxnElt` don't clash. The joined word has one list with all their items, the
  kept word's first and then from left to right, without repeats once they're renumbered. A `CxnElt`
  that's just text does clash with a list, and if it wins, the lists are lost.
- **A value that the caller gives** has to be one attribute, and the only one for its name, which can't
  be `CopyOf` or `CxnElt`. The name has to clash: two of the replaced rows give it different values,
  or both have an `Entity`. The value takes the place of the one that would have survived. A bad one
  is refused before any choice of link is offered.
- A given `CorrectForm` or `Translit` only needs one replaced row to have its name. It goes last, even
  after `SpaceAfter=No`, and two of them go in the order given.
- **A list of losses** has each attribute and each feature by itself, as it's written before the join.
  A value that two rows both lose is listed for each of them.
- **A correction** can change a word's LEMMA, UPOS, XPOS, FEATS, HEAD, DEPREL, DEPS and MISC, and its
  FORM inside a multiword token. It can change an empty node's FORM, LEMMA, UPOS, XPOS, FEATS, DEPS and
  MISC, and a range row's FEATS and MISC. An empty list, a value that's already there and the removal
  of an absent name are all accepted.
- **A change is bad** if its row isn't there, its column can't change, or reading would refuse its
  value in that row. So is one that sets or removes anything but one attribute or name in FEATS or
  MISC, or adds or removes `SpaceAfter=No` in MISC, even on the last token. So is one whose cell an
  earlier change has, unless both are for single attributes with different names.
- A new DEPREL with a `|` is a bad change if an enhanced link would take it as its label, since in DEPS
  a bar separates the links. It's accepted if no link would take it.
- **An attribute's name** in a change isn't empty or `_`, has no `=` or `|`, and can be written in its
  column. One attribute is a name with or without `=` and a value. It can only have bars at its end, and
  only in MISC.
- **A refused correction** names the row and column of the earliest bad change. Otherwise it lists
  every word on a cycle, the roots or the rows that would be cut off, in row order.
- **An attribute that's set** takes the place of the first with its name, and any others with that name
  go. A new one goes last in MISC, in the order given. In FEATS it goes before the first whose name
  sorts after its own, with A to Z read as lower case, or else last. A feature that's being removed
  doesn't count for that, wherever it is in the list. The rest of the cell stays, even an item that's
  empty or `_`, but removing the only attribute leaves `_`.
- **When a word gets a different HEAD or DEPREL,** its enhanced links to its old head move to the new
  one, whatever their labels. They keep those if DEPREL is as before, and otherwise take the new DEPREL.
  If the correction gives the word's DEPS, even as it was, that's used instead. A DEPS that changes is
  sorted, without repeats, and one that doesn't stays as it was written.
- **A removal** takes an empty node's ID as the file has it, so `5.01` isn't `5.1`. The row goes with all
  its cells. Later empty nodes after the same word are numbered one lower, and references to them follow.
- The enhanced links to a removed node go too. A DEPS that loses a link is sorted, without repeats, and
  any other keeps its order. A word that loses its last link gets its basic link as its DEPS, and an
  empty node is left with `_`.
- A removal that would cut rows off from the root is refused, as a correction is. That happens if another
  empty node only hangs from the removed one, or a word's remaining links or its basic link don't lead to
  the root. The library never adds links to avoid it.
- A removal is refused if a word would get its basic link as its DEPS, and its DEPREL has a `|`. It's
  accepted if that word keeps another link.
- **A refused removal** gives the first of these that applies: the sentence isn't there, the ID isn't
  one of its empty nodes, other rows refer to the node in MISC, it has an `Entity`, a DEPREL with a `|`
  would go into DEPS, or rows would be cut off. The last four list each row at fault once, in row order,
  by the ID that it has now.
- **A plan** can be applied once, to a document that has exactly its sentence at the same index.
- **The small caller** takes any piece whose last word but one is a number for "FORM HEAD RELATION". So
  it can't be given a main piece such as "1 000 000", though the library can.
