// A C++17 face for the generated conllu.h. It frees what the library returns, and turns its
// failures into exceptions. Several threads may read a Document, but not while one edits it.
#pragma once

#include <memory>
#include <optional>
#include <stdexcept>
#include <string>
#include <string_view>
#include <vector>

#include "conllu.h"

// conllu.h only defines this if the call can't panic or run out of memory.
#ifndef conllu_stet_finishes_Document_apply
#error "Document.apply may stop, and an edit that stopped there would lose the document."
#endif

// The generated types are hidden from other shared objects, so the ones that hold them are too.
#pragma GCC visibility push(hidden)

namespace conllu {

// The library ran out of memory, or was given a value that its type doesn't allow. The document is
// as it was. The call's memory is given back, apart from what it took for the one sentence that it
// was reading or editing.
struct Stopped : std::runtime_error {
  using std::runtime_error::runtime_error;
};

// A file has a bad sentence. `problem.kind` is one of the conllu_Problem_ constants.
struct ReadError : std::runtime_error {
  ReadError(const std::string &message, conllu_ReadError error)
      : std::runtime_error(message), line(error.line), problem(error.problem) {}

  int64_t line;
  conllu_Problem problem;
};

// A value that a join would drop, such as "Gloss=sea", and the ID of its row. `column` is
// conllu_Column_feats or conllu_Column_misc.
struct Loss {
  conllu_Id row;
  conllu_Column column;
  std::string text;
};

// Returns an ID as the file has it, such as "3", "1-2" or "3.1".
inline std::string to_string(const conllu_Id &id) {
  using std::to_string;
  if (id.kind == conllu_Id_word) return to_string(id.word);
  if (id.kind == conllu_Id_empty) return to_string(id.empty.after) + "." + to_string(id.empty.number);
  return to_string(id.multiword.first) + "-" + to_string(id.multiword.last);
}

// A change's row and column, as the caller gave them.
struct Cell {
  std::string row;
  conllu_Column column;
};

// An edit was refused, and nothing changed. `kind` is one of the conllu_Refusal_ constants. If it's
// different_heads, `choices` has the words whose links the caller can choose among. There's at least
// one, and the same join is accepted with any of them, once any loss is agreed. If it's would_lose,
// `losses` has each value that would go, in row order, and the same join is accepted with an Agreement.
//
// For a correction, bad_change has the earliest bad change's `cell`. The kinds cycle, several_roots and
// cuts_off have the IDs of all the `rows` at fault, in row order and as a Change names them. So do a
// removal's referred_to, bar_in_relation and cuts_off. Its has_entity has just the node's own row.
struct Refused : std::runtime_error {
  Refused(const std::string &message, const conllu_Refusal &refusal)
      : std::runtime_error(message), kind(refusal.kind) {
    switch (kind) {
      case conllu_Refusal_different_heads: add_choices(refusal.different_heads); break;
      case conllu_Refusal_would_lose:      add_losses(refusal.would_lose);       break;
      case conllu_Refusal_bad_change:      set_cell(refusal.bad_change);         break;
      case conllu_Refusal_cycle:           add_rows(refusal.cycle);              break;
      case conllu_Refusal_several_roots:   add_rows(refusal.several_roots);      break;
      case conllu_Refusal_cuts_off:        add_rows(refusal.cuts_off);           break;
      case conllu_Refusal_referred_to:     add_rows(refusal.referred_to);        break;
      case conllu_Refusal_bar_in_relation: add_rows(refusal.bar_in_relation);    break;
      case conllu_Refusal_has_entity:      add_rows(refusal.has_entity);         break;
      default: break;  // The message says all there is.
    }
  }

  uint8_t kind;
  std::vector<int64_t> choices;
  std::vector<Loss> losses;
  std::optional<Cell> cell;
  std::vector<std::string> rows;

 private:
  void add_choices(const conllu_IntList &words) { choices.assign(words.data, words.data + words.size); }

  void add_losses(const conllu_ValueList &values) {
    for (size_t i = 0; i < values.size; i++) {
      const conllu_Value &loss = values.data[i];
      losses.push_back({loss.row, loss.column, {loss.text.data, loss.text.size}});
    }
  }

  void set_cell(const conllu_Cell &bad) { cell = Cell{{bad.row.data, bad.row.size}, bad.column}; }

  // The list has either words' numbers or IDs.
  template <class List>
  void add_rows(const List &list) {
    using std::to_string, conllu::to_string;
    for (size_t i = 0; i < list.size; i++) rows.push_back(to_string(list.data[i]));
  }
};

struct Tags {
  std::string lemma = "_", upos = "_", xpos = "_", feats = "_";
};

// `id.kind` says whether this is a word, a multiword token or an empty node.
struct Row {
  conllu_Id id;
  std::string form;
  Tags tags;
  std::optional<int64_t> head;
  std::string relation, deps, misc;
};

// `head` is a word's ID from before the split. The split word's own ID means its main piece.
struct Attachment {
  int64_t head;
  std::string relation;
};

// The one piece without an attachment is the main piece, which takes over the word's link and its
// dependents. Without tags, the main piece keeps the word's, and any other has none.
struct Piece {
  std::string form;
  std::optional<Attachment> attachment = {};
  std::optional<Tags> tags = {};
};

// Tokens have to spell the word. The words of a multiword token needn't.
enum class Into : uint8_t {
  tokens = conllu_SplitKind_tokens,
  multiword = conllu_SplitKind_multiword,
};

// The caller agrees to lose the values that a joined word has no room for. `values` are the caller's own
// attributes for names that clash, such as "Entity=(e1)", or for a CorrectForm or a Translit that a replaced
// row has. There's at most one for each name.
struct Agreement {
  std::vector<std::string> values = {};
};

// A change replaces its whole cell, or in FEATS and MISC it can set one attribute or remove one by its name.
enum class Action : uint8_t {
  replace = conllu_Action_replace,
  set = conllu_Action_set,
  remove = conllu_Action_remove,
};

// The `row`'s ID and the `value` are as the file would have them. `column` is one of the conllu_Column_
// constants, where DEPREL is conllu_Column_relation.
struct Change {
  std::string row;
  conllu_Column column;
  std::string value;
  Action action = Action::replace;
};

namespace detail {

inline void expect_returned(conllu_TryStatus status) {
  if (status != conllu_RETURNED) throw Stopped(conllu_stopped());
}

// The memory for a call that only reads, and for its result. It's all freed, even if the call stops.
// A document can't be kept in one, since any call that stopped would then free the document too.
struct Scratch {
  Scratch() = default;
  Scratch(Scratch &&) = delete;
  ~Scratch() { conllu_free_heap(&heap); }

  conllu_Heap heap{};
};

// Frees a result when it goes out of scope.
template <class T>
std::unique_ptr<T, void (*)(T *)> owning(T &value, void (*drop)(T *)) {
  return {&value, drop};
}

inline conllu_Bytes bytes(std::string_view text) {
  return {reinterpret_cast<const uint8_t *>(text.data()), text.size()};
}

// The library would stop at text that isn't UTF-8, which would look like a lack of memory.
inline conllu_Text lend(const std::string &text) {
  if (!conllu_is_utf8(bytes(text))) throw std::invalid_argument("a value isn't UTF-8");
  return {text.data(), text.size(), 0};
}

inline conllu_TagsOrNone lend(const std::optional<Tags> &tags) {
  if (!tags) return {};
  return {true, {lend(tags->lemma), lend(tags->upos), lend(tags->xpos), lend(tags->feats)}};
}

inline conllu_Piece lend(const Piece &piece) {
  conllu_AttachmentOrNone attachment{};
  if (piece.attachment) {
    attachment = {true, {piece.attachment->head, lend(piece.attachment->relation)}};
  }
  return {lend(piece.form), lend(piece.tags), attachment};
}

inline conllu_Change lend(const Change &change) {
  return {lend(change.row), change.column, lend(change.value), static_cast<conllu_Action>(change.action)};
}

inline std::string copy(conllu_Text text) { return {text.data, text.size}; }

inline ReadError copy(const conllu_ReadError &error) {
  Scratch scratch;
  conllu_Text message;
  expect_returned(conllu_try_error_message(&scratch.heap, &error, &message));
  return {copy(message), error};
}

inline Row copy(const conllu_Row &row) {
  Tags tags{copy(row.tags.lemma), copy(row.tags.upos), copy(row.tags.xpos), copy(row.tags.feats)};
  auto head = row.head.is_some ? std::optional(row.head.value) : std::nullopt;
  return {row.id, copy(row.form), tags, head, copy(row.relation), copy(row.deps), copy(row.misc)};
}

template <class List>
auto copy_all(const List &list) {
  std::vector<decltype(copy(*list.data))> items;
  for (size_t i = 0; i < list.size; i++) items.push_back(copy(list.data[i]));
  return items;
}

template <class Optional>
const auto &of_sentence(const Optional &found) {
  if (!found.is_some) throw std::out_of_range("there's no such sentence");
  return found.value;
}

}  // namespace detail

// Returns one error for each bad sentence in a file.
inline std::vector<ReadError> check(std::string_view file) {
  detail::Scratch scratch;
  conllu_ReadErrorList errors;
  detail::expect_returned(conllu_try_check(&scratch.heap, detail::bytes(file), &errors));
  return detail::copy_all(errors);
}

// A sentence is named by its index, from 0, and a word by its ID, from 1.
class Document {
 public:
  // Throws ReadError at the first bad sentence.
  explicit Document(std::string_view file) {
    detail::Scratch scratch;
    conllu_BlockList blocks;
    detail::expect_returned(conllu_try_find_blocks(&scratch.heap, detail::bytes(file), &blocks));

    auto slot = std::make_unique<conllu_Document>();
    detail::expect_returned(conllu_try_Document_with_room(nullptr, blocks.size, slot.get()));
    handle_.reset(slot.release());

    // Each sentence has a call of its own, so that the earlier ones are still freed if that stops.
    for (size_t i = 0; i < blocks.size; i++) {
      conllu_SentenceOrReadError read;
      detail::expect_returned(conllu_try_read_sentence(nullptr, &blocks.data[i], &read));
      if (read.kind == conllu_SentenceOrReadError_failed) throw detail::copy(read.failed);
      conllu_Document_add(handle(), {&read.ok});
    }
  }

  std::string write() const {
    detail::Scratch scratch;
    conllu_Text file;
    detail::expect_returned(conllu_try_Document_write(&scratch.heap, handle(), &file));
    return detail::copy(file);
  }

  int64_t sentence_count() const { return conllu_Document_sentence_count(handle()); }

  std::string text(int64_t sentence) const {
    detail::Scratch scratch;
    conllu_TextOrNone found;
    detail::expect_returned(conllu_try_Document_text(&scratch.heap, handle(), sentence, &found));
    return detail::copy(detail::of_sentence(found));
  }

  std::vector<std::string> comments(int64_t sentence) const {
    detail::Scratch scratch;
    conllu_TextListOrNone found;
    detail::expect_returned(conllu_try_Document_comments(&scratch.heap, handle(), sentence, &found));
    return detail::copy_all(detail::of_sentence(found));
  }

  std::vector<Row> rows(int64_t sentence) const {
    detail::Scratch scratch;
    conllu_RowListOrNone found;
    detail::expect_returned(conllu_try_Document_rows(&scratch.heap, handle(), sentence, &found));
    return detail::copy_all(detail::of_sentence(found));
  }

  // Throws Refused.
  void split(int64_t sentence, int64_t word, Into into, const std::vector<Piece> &pieces) {
    std::vector<conllu_Piece> lent;
    for (const Piece &piece : pieces) lent.push_back(detail::lend(piece));

    conllu_Split request{word, static_cast<conllu_SplitKind>(into), {lent.data(), lent.size(), 0}};
    conllu_PlanOrRefusal plan;
    detail::expect_returned(conllu_try_Document_plan_split(nullptr, handle(), sentence, &request, &plan));
    apply(plan);
  }

  // Joins the words from `first` to `last`. `keep` names the one whose link survives, and the joined
  // word has that one's tags unless others are given. It only loses a value from MISC, or a range
  // row's FEATS, with an `agreement`. Throws Refused.
  void join(int64_t sentence, int64_t first, int64_t last, std::optional<int64_t> keep = {},
            const std::optional<Tags> &tags = {}, const std::optional<Agreement> &agreement = {}) {
    std::vector<conllu_Text> values;
    if (agreement) {
      for (const std::string &value : agreement->values) values.push_back(detail::lend(value));
    }

    conllu_Join request{first, last, {keep.has_value(), keep.value_or(0)}, detail::lend(tags),
                        {agreement.has_value(), {{values.data(), values.size(), 0}}}};
    conllu_PlanOrRefusal plan;
    detail::expect_returned(conllu_try_Document_plan_join(nullptr, handle(), sentence, &request, &plan));
    apply(plan);
  }

  // Makes all of the changes, or throws Refused and makes none. The tree is only judged after them all.
  void correct(int64_t sentence, const std::vector<Change> &changes) {
    std::vector<conllu_Change> lent;
    for (const Change &change : changes) lent.push_back(detail::lend(change));

    conllu_PlanOrRefusal plan;
    detail::expect_returned(
        conllu_try_Document_plan_correction(nullptr, handle(), sentence, {lent.data(), lent.size()}, &plan));
    apply(plan);
  }

  // Removes the empty node that has `id` in the file, such as "5.1". Throws Refused.
  void remove(int64_t sentence, const std::string &id) {
    conllu_Text lent = detail::lend(id);
    conllu_PlanOrRefusal plan;
    detail::expect_returned(
        conllu_try_Document_plan_removal(nullptr, handle(), sentence, {lent.data, lent.size}, &plan));
    apply(plan);
  }

 private:
  // A call that stops loses what it was editing. So all the work of an edit is done by one that only
  // reads the document, and this is the only call that changes a sentence.
  void apply(conllu_PlanOrRefusal &plan) {
    if (plan.kind == conllu_PlanOrRefusal_failed) {
      auto owner = detail::owning(plan.failed, conllu_drop_Refusal);
      detail::Scratch scratch;
      conllu_Text message;
      detail::expect_returned(conllu_try_refusal_message(&scratch.heap, &plan.failed, &message));
      throw Refused(detail::copy(message), plan.failed);
    }

    auto owner = detail::owning(plan.ok, conllu_drop_Plan);
    if (!conllu_Document_apply(handle(), &plan.ok)) throw std::logic_error("two edits overlapped");
  }

  struct Drop {
    void operator()(conllu_Document *document) const {
      conllu_drop_Document(document);
      delete document;
    }
  };

  conllu_Document *handle() const {
    if (!handle_) throw std::logic_error("the document was moved");
    return handle_.get();
  }

  std::unique_ptr<conllu_Document, Drop> handle_;
};

}  // namespace conllu

#pragma GCC visibility pop
