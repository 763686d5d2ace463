// Tests the library from C++. The rules themselves are tested in tests/, so these are about what
// crosses between the two languages.
#include <malloc.h>
#include <sanitizer/lsan_interface.h>

#include <cstdlib>
#include <iostream>
#include <thread>

#include "conllu.hpp"

#define EXPECT(condition) expect((condition), #condition, __LINE__)

namespace {

void expect(bool is_true, const char *what, int line) {
  if (is_true) return;
  std::cerr << "tests.cpp:" << line << ": failed: " << what << "\n";
  std::exit(1);
}

template <class Error, class Call>
std::optional<Error> thrown(Call call) {
  try {
    call();
  } catch (const Error &error) {
    return error;
  }
  return std::nullopt;
}

// The library takes its memory from here. If this isn't negative, it's how many more blocks it gets.
thread_local int64_t blocks_left = -1;

// How many bytes the library has, and the most that it may have.
thread_local size_t bytes_held = 0, byte_limit = SIZE_MAX;

bool has_room(size_t size) {
  return bytes_held + size <= byte_limit && (blocks_left < 0 || (blocks_left > 0 && blocks_left--));
}

void *counted(void *block, size_t size_before = 0) {
  if (block) bytes_held += malloc_usable_size(block) - size_before;
  return block;
}

const conllu_Allocator rationed = {
    [](size_t size) { return has_room(size) ? counted(std::malloc(size)) : nullptr; },
    [](size_t size) { return has_room(size) ? counted(std::calloc(size, 1)) : nullptr; },
    [](void *block, size_t size) {
      size_t size_before = malloc_usable_size(block);
      return has_room(size) ? counted(std::realloc(block, size), size_before) : nullptr;
    },
    [](void *block) {
      bytes_held -= malloc_usable_size(block);
      std::free(block);
    },
};

// Returns whether the call needed more than `blocks` blocks. One that stops may leak some.
template <class Call>
bool runs_out(int64_t blocks, Call call) {
  __lsan::ScopedDisabler leaks_are_expected;
  blocks_left = blocks;
  bool has_stopped = thrown<conllu::Stopped>(call).has_value();
  blocks_left = -1;
  return has_stopped;
}

const std::string beach =
    "# text = Voy al mar\n"
    "1\tVoy\tir\tVERB\t_\tMood=Ind\t0\troot\t_\t_\n"
    "2-3\tal\t_\t_\t_\t_\t_\t_\t_\t_\n"
    "2\ta\ta\tADP\t_\t_\t4\tcase\t_\t_\n"
    "3\tel\tel\tDET\t_\t_\t4\tdet\t_\t_\n"
    "4\tmar\tmar\tNOUN\t_\t_\t1\tobl\t_\t_\n\n";

std::string repeated(const std::string &sentence, int count) {
  std::string file;
  for (int i = 0; i < count; i++) file += sentence;
  return file;
}

std::string beaches(int count) { return repeated(beach, count); }

void reads_and_writes() {
  conllu::Document document(beach);
  EXPECT(document.sentence_count() == 1 && document.write() == beach);
  EXPECT(document.text(0) == "Voy al mar");
  EXPECT(document.comments(0) == std::vector<std::string>{"# text = Voy al mar"});

  auto rows = document.rows(0);
  EXPECT(rows.size() == 5 && rows[0].tags.feats == "Mood=Ind" && rows[0].head == 0);
  EXPECT(rows[1].id.kind == conllu_Id_multiword && rows[1].id.multiword.last == 3 && !rows[1].head);
  EXPECT(rows[4].id.word == 4 && rows[4].form == "mar" && rows[4].relation == "obl");

  EXPECT(thrown<std::out_of_range>([&] { document.rows(1); }).has_value());
  EXPECT(thrown<std::out_of_range>([&] { document.comments(-1); }).has_value());
  EXPECT(conllu::Document(std::string_view()).write().empty());
}

void reports_bad_files() {
  std::string looped = beach + "1\ta\t_\t_\t_\t_\t0\troot\t_\t_\n2\tb\t_\t_\t_\t_\t2\tdep\t_\t_\n\n";
  auto error = thrown<conllu::ReadError>([&] { conllu::Document{looped}; });
  EXPECT(error && error->line == 9 && error->problem.kind == conllu_Problem_cycle);

  auto errors = conllu::check(looped + "# \xff\n");
  EXPECT(errors.size() == 2 && errors[1].what() == std::string("line 11: the line isn't UTF-8"));

  std::string cut = beach + beach.substr(0, beach.find("\n2-3"));
  error = thrown<conllu::ReadError>([&] { conllu::Document{cut}; });
  EXPECT(error && error->line == 9 && error->problem.kind == conllu_Problem_cut_short);
}

void splits_and_joins() {
  conllu::Document document(beach);
  document.join(0, 2, 3);
  EXPECT(document.rows(0).size() == 3 && document.rows(0)[1].form == "al");
  EXPECT(document.rows(0)[1].head == 3 && document.text(0) == "Voy al mar");

  // The document keeps its own copy of these, which are gone by the time that it's written.
  document.split(0, 2, conllu::Into::multiword,
                 {{"a"}, {"el", conllu::Attachment{3, "det"}, conllu::Tags{"el", "DET"}}});
  EXPECT(document.write() == beach);

  document.join(0, 1, 4, 1, conllu::Tags{"ir al mar", "X"});
  EXPECT(document.write() == "# text = Voy al mar\n1\tVoy al mar\tir al mar\tX\t_\t_\t0\troot\t_\t_\n\n");
}

// Each value differs from the others, so that two which are swapped on the way in or out would show.
void carries_every_column() {
  conllu::Document document("1\tab\t_\t_\t_\t_\t0\troot\t0:root\tA=1\n");
  document.split(0, 1, conllu::Into::tokens,
                 {{"a", conllu::Attachment{1, "dep"}, conllu::Tags{"l", "u", "x", "f"}}, {"b"}});
  EXPECT(document.write() ==
         "1\ta\tl\tu\tx\tf\t2\tdep\t2:dep\tSpaceAfter=No\n2\tb\t_\t_\t_\t_\t0\troot\t0:root\tA=1\n\n");

  conllu::Row row = document.rows(0)[0];
  EXPECT(row.tags.lemma == "l" && row.tags.upos == "u" && row.tags.xpos == "x" && row.tags.feats == "f");
  EXPECT(row.head == 2 && row.relation == "dep" && row.deps == "2:dep" && row.misc == "SpaceAfter=No");
}

void reports_refused_edits() {
  conllu::Document document(beach);
  auto refused = thrown<conllu::Refused>([&] { document.join(0, 1, 3); });
  EXPECT(refused && refused->kind == conllu_Refusal_different_heads);
  EXPECT(refused->choices == std::vector<int64_t>{1});

  refused = thrown<conllu::Refused>([&] { document.join(0, 1, 3, 2); });
  EXPECT(refused && refused->kind == conllu_Refusal_makes_cycle && refused->choices.empty());

  refused = thrown<conllu::Refused>([&] { document.join(-1, INT64_MIN, INT64_MAX); });
  EXPECT(refused && refused->kind == conllu_Refusal_no_such_sentence);

  refused = thrown<conllu::Refused>([&] { document.split(0, 1, conllu::Into::tokens, {}); });
  EXPECT(refused && refused->kind == conllu_Refusal_too_few_words);

  auto invalid = thrown<std::invalid_argument>([&] {
    document.split(0, 1, conllu::Into::multiword, {{"\xff"}, {"b", conllu::Attachment{1, "dep"}}});
  });
  EXPECT(invalid && document.write() == beach);
}

void accepts_each_choice() {
  const std::string file =
      "1\ta\t_\t_\t_\t_\t0\troot\t_\t_\n2\tb\t_\t_\t_\t_\t1\tdep\t_\t_\n"
      "3\tc\t_\t_\t_\t_\t4\tdep\t_\t_\n4\td\t_\t_\t_\t_\t1\tdep\t_\t_\n";
  auto refused = thrown<conllu::Refused>([&] { conllu::Document(file).join(0, 2, 3); });
  EXPECT((refused && refused->choices == std::vector<int64_t>{2, 3}));
  for (int64_t choice : refused->choices) {
    conllu::Document document(file);
    document.join(0, 2, 3, choice);
    EXPECT(document.rows(0)[1].head == (choice == 2 ? 1 : 3));
  }
}

const std::string new_york =
    "1-2\tNewYork\t_\t_\t_\tTypo=Yes\t_\t_\t_\t_\n"
    "1\tNew\t_\t_\t_\t_\t2\tamod\t_\tEntity=(e1-place\n"
    "2\tYork\t_\t_\t_\t_\t0\troot\t_\tEntity=e1)\n\n";

void asks_before_a_loss() {
  conllu::Document document(new_york);
  auto refused = thrown<conllu::Refused>([&] { document.join(0, 1, 2); });
  EXPECT(refused && refused->kind == conllu_Refusal_would_lose && refused->losses.size() == 2);
  EXPECT(document.write() == new_york);

  conllu::Loss typo = refused->losses[0], bracket = refused->losses[1];
  EXPECT(typo.row.kind == conllu_Id_multiword && typo.row.multiword.last == 2);
  EXPECT(typo.column == conllu_Column_feats && typo.text == "Typo=Yes");
  EXPECT(bracket.row.kind == conllu_Id_word && bracket.row.word == 1);
  EXPECT(bracket.column == conllu_Column_misc && bracket.text == "Entity=(e1-place");

  document.join(0, 1, 2, {}, {}, conllu::Agreement{});
  EXPECT(document.write() == "1\tNewYork\t_\t_\t_\t_\t0\troot\t_\tEntity=e1)\n\n");
}

void takes_the_callers_values() {
  conllu::Document document(new_york);
  auto join = [&](const std::string &value) { document.join(0, 1, 2, {}, {}, conllu::Agreement{{value}}); };
  auto refused = thrown<conllu::Refused>([&] { join("Gloss=x"); });
  EXPECT(refused && refused->kind == conllu_Refusal_not_replaceable && refused->losses.empty());
  EXPECT(thrown<std::invalid_argument>([&] { join("Entity=\xff"); }) && document.write() == new_york);

  join("Entity=(e1-place)");
  EXPECT(document.rows(0)[0].misc == "Entity=(e1-place)");
}

// This has each action, and moves the root.
const std::vector<conllu::Change> beach_changes = {
    {"4", conllu_Column_head, "0"},
    {"1", conllu_Column_head, "4"},
    {"1", conllu_Column_relation, "acl"},
    {"1", conllu_Column_feats, "Mood", conllu::Action::remove},
    {"2-3", conllu_Column_misc, "A=1", conllu::Action::set},
};

void corrects() {
  conllu::Document document(beach);
  document.correct(0, {});
  EXPECT(document.write() == beach);

  document.correct(0, beach_changes);
  auto rows = document.rows(0);
  EXPECT(rows[0].head == 4 && rows[0].relation == "acl" && rows[0].tags.feats == "_");
  EXPECT(rows[1].misc == "A=1" && rows[4].head == 0 && document.text(0) == "Voy al mar");

  for (const auto &row : rows) document.correct(0, {{conllu::to_string(row.id), conllu_Column_misc, "B=2"}});
  for (const auto &row : document.rows(0)) EXPECT(row.misc == "B=2");
}

void reports_refused_corrections() {
  const std::string file =
      "1\ta\t_\t_\t_\t_\t0\troot\t0:root\t_\n1.1\te\t_\t_\t_\t_\t_\t_\t1:x\t_\n"
      "2\tb\t_\t_\t_\t_\t1\tdep\t1.1:x\t_\n\n";
  conllu::Document document(file);
  auto refusal = [&](const conllu::Change &change) {
    return thrown<conllu::Refused>([&] { document.correct(0, {{"1", conllu_Column_lemma, "l"}, change}); });
  };
  using Rows = std::vector<std::string>;

  auto refused = refusal({"-1", conllu_Column_upos, "X"});
  EXPECT(refused && refused->kind == conllu_Refusal_bad_change && refused->rows.empty());
  EXPECT(refused->cell && refused->cell->row == "-1" && refused->cell->column == conllu_Column_upos);

  refused = refusal({"2", conllu_Column_head, "2"});
  EXPECT(refused && refused->kind == conllu_Refusal_cycle && refused->rows == Rows{"2"} && !refused->cell);

  refused = refusal({"2", conllu_Column_head, "0"});
  EXPECT((refused && refused->kind == conllu_Refusal_several_roots && refused->rows == Rows{"1", "2"}));

  refused = refusal({"1.1", conllu_Column_deps, "_"});
  EXPECT((refused && refused->kind == conllu_Refusal_cuts_off && refused->rows == Rows{"1.1", "2"}));

  EXPECT(thrown<std::invalid_argument>([&] { refusal({"2", conllu_Column_lemma, "\xff"}); }).has_value());
  EXPECT(document.write() == file);
}

// Only 1.1 can be removed, and each other node is refused for a different reason.
const std::string gaps =
    "1\ta\t_\t_\t_\t_\t0\troot\t1.1:x\tCopyOf=1.2\n"
    "1.1\te\t_\t_\t_\t_\t_\t_\t0:root\t_\n"
    "1.2\tf\t_\t_\t_\t_\t_\t_\t1.4:x\t_\n"
    "1.3\tg\t_\t_\t_\t_\t_\t_\t1.1:x|1:x\tCopyOf=1.2\n"
    "1.4\th\t_\t_\t_\t_\t_\t_\t1:x\t_\n"
    "2\tb\t_\t_\t_\t_\t1\tx|y\t1.3:x\t_\n\n";

void removes() {
  conllu::Document document(beach + gaps);
  document.remove(1, conllu::to_string(document.rows(1)[1].id));
  auto rows = document.rows(1);
  EXPECT(rows.size() == 5 && rows[0].deps == "0:root" && rows[0].misc == "CopyOf=1.1");
  EXPECT(rows[1].form == "f" && rows[1].id.empty.number == 1 && rows[4].deps == "1.2:x");
}

void reports_refused_removals() {
  conllu::Document document(gaps);
  auto is_refused = [&](const std::string &id, uint8_t kind, const std::vector<std::string> &rows) {
    auto refused = thrown<conllu::Refused>([&] { document.remove(0, id); });
    return refused && refused->kind == kind && refused->rows == rows;
  };

  EXPECT(is_refused("1", conllu_Refusal_no_such_empty_node, {}));
  EXPECT(is_refused("1.2", conllu_Refusal_referred_to, {"1", "1.3"}));
  EXPECT(is_refused("1.3", conllu_Refusal_bar_in_relation, {"2"}));
  EXPECT(is_refused("1.4", conllu_Refusal_cuts_off, {"1.2"}));
  EXPECT(thrown<std::invalid_argument>([&] { document.remove(0, "\xff"); }).has_value());
  EXPECT(document.write() == gaps);

  document.correct(0, {{"1.1", conllu_Column_misc, "Entity=(e1"}});
  EXPECT(is_refused("1.1", conllu_Refusal_has_entity, {"1.1"}));
}

// Memory runs out at each of the call's blocks in turn, and the same document is tried again. Each
// time, the call has to give back all that it took, apart from at most `most_lost` bytes.
template <class Call>
void survives_running_out(size_t most_lost, Call call, const std::string &file = beaches(20)) {
  conllu::Document expected(file), document(file);
  call(expected);

  int64_t blocks = 0;
  for (size_t held = bytes_held; runs_out(blocks, [&] { call(document); }); held = bytes_held, blocks++) {
    EXPECT(bytes_held <= held + most_lost);
    EXPECT(document.write() == file);
  }
  EXPECT(blocks > 0 && document.write() == expected.write());
}

void survives_a_lack_of_memory() {
  // The work on one sentence takes a few times the room that it's kept in.
  size_t held = bytes_held;
  const conllu::Document one(beach);
  const size_t one_sentence = 3 * (bytes_held - held);

  survives_running_out(one_sentence, [](auto &document) { document.join(1, 2, 4); });
  survives_running_out(one_sentence, [](auto &document) {
    document.split(0, 4, conllu::Into::tokens, {{"m"}, {"ar", conllu::Attachment{4, "dep"}}});
  });
  survives_running_out(one_sentence, [](auto &document) {
    EXPECT(thrown<conllu::Refused>([&] { document.join(0, 1, 3); }).has_value());
  });
  survives_running_out(one_sentence, [](auto &) {
    EXPECT(thrown<conllu::Refused>([] { conllu::Document(new_york).join(0, 1, 2); }).has_value());
  });
  survives_running_out(one_sentence, [](auto &document) { document.correct(1, beach_changes); });
  survives_running_out(one_sentence, [](auto &document) {
    EXPECT(thrown<conllu::Refused>([&] { document.correct(1, {{"1", conllu_Column_head, "4"}}); }).has_value());
  });
  survives_running_out(one_sentence, [](auto &document) { document = conllu::Document(beaches(21)); });
  survives_running_out(one_sentence, [](auto &) {
    EXPECT(thrown<conllu::ReadError>([] { conllu::Document(beaches(20) + "# alone\n"); }).has_value());
  });

  survives_running_out(0, [](auto &document) { EXPECT(document.write() == beaches(20)); });
  survives_running_out(0, [](auto &document) { EXPECT(document.rows(1).size() == 5); });
  survives_running_out(0, [](auto &document) { EXPECT(document.text(1) == "Voy al mar"); });
  survives_running_out(0, [](auto &document) { EXPECT(document.comments(1).size() == 1); });
  survives_running_out(0, [](auto &) { EXPECT(conllu::check(beach + "# alone\n").size() == 1); });
}

void survives_a_lack_of_memory_in_a_removal() {
  size_t held = bytes_held;
  const conllu::Document one(gaps);
  const size_t one_sentence = 3 * (bytes_held - held);

  const std::string file = repeated(gaps, 20);
  survives_running_out(one_sentence, [](auto &document) { document.remove(1, "1.1"); }, file);
  for (const char *id : {"1", "1.2", "1.3", "1.4"}) {
    auto refuse = [&](auto &document) {
      EXPECT(thrown<conllu::Refused>([&] { document.remove(1, id); }).has_value());
    };
    survives_running_out(one_sentence, refuse, file);
  }
}

void saves_after_a_file_was_too_large() {
  conllu::Document document(beaches(1000));
  byte_limit = bytes_held + 4'000'000;
  EXPECT(document.write() == beaches(1000));
  EXPECT(runs_out(-1, [] { conllu::Document too_large(beaches(10'000)); }));
  EXPECT(!runs_out(-1, [&] { EXPECT(document.write() == beaches(1000)); }));
  byte_limit = SIZE_MAX;
}

// The library tests what it's passed, and panics at this, as it would at a guard of its own.
void survives_a_panic() {
  conllu::Document document(beach);
  std::vector<conllu::Piece> pieces = {{"m"}, {"ar", conllu::Attachment{4, "dep"}}};
  EXPECT(thrown<conllu::Stopped>([&] { document.split(0, 4, conllu::Into{7}, pieces); }).has_value());
  EXPECT(conllu_stopped_status() == conllu_PANICKED && document.write() == beach);

  document.split(0, 4, conllu::Into::tokens, pieces);
  EXPECT(document.rows(0).size() == 6);
}

// Each thread reads one shared document, while it edits one of its own.
void works_on_several_threads() {
  const conllu::Document shared(beach + gaps);
  std::vector<std::thread> threads;
  for (int i = 0; i < 4; i++) {
    threads.emplace_back([&] {
      for (int round = 0; round < 200; round++) {
        conllu::Document own(shared.write());
        own.correct(0, {{"4", conllu_Column_lemma, "sea"}});
        own.join(0, 2, 4);
        EXPECT(own.rows(0).size() == 2 && own.text(0) == shared.text(0));
        EXPECT(own.rows(0)[1].tags.lemma == "sea" && shared.rows(0)[4].tags.lemma == "mar");
        own.remove(1, "1.1");
        EXPECT(own.rows(1).size() == 5 && shared.rows(1).size() == 6);
      }
    });
  }
  for (auto &thread : threads) thread.join();
}

void survives_a_move() {
  conllu::Document first(beach);
  conllu::Document second = std::move(first);
  EXPECT(second.write() == beach);
  EXPECT(thrown<std::logic_error>([&] { first.write(); }).has_value());
}

}  // namespace

int main() {
  conllu_use_allocator(&rationed);
  reads_and_writes();
  reports_bad_files();
  splits_and_joins();
  carries_every_column();
  reports_refused_edits();
  accepts_each_choice();
  asks_before_a_loss();
  takes_the_callers_values();
  corrects();
  reports_refused_corrections();
  removes();
  reports_refused_removals();
  survives_a_lack_of_memory();
  survives_a_lack_of_memory_in_a_removal();
  saves_after_a_file_was_too_large();
  survives_a_panic();
  works_on_several_threads();
  survives_a_move();
}
