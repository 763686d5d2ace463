// Tests the library from C++. The rules themselves are tested in tests/, so these are about what
// crosses between the two languages.
#include <cstdlib>
#include <iostream>
#include <thread>

#include "conllu.hpp"

#define EXPECT(condition) expect((condition), #condition, __LINE__)

namespace {

void expect(bool is_true, const char *what, int line) {
  if (is_true) return;
  std::cerr << "tests.cpp:" << line << ": failed: " << what << "\n";
  std::exit(1);
}

template <class Error, class Call>
std::optional<Error> thrown(Call call) {
  try {
    call();
  } catch (const Error &error) {
    return error;
  }
  return std::nullopt;
}

const std::string beach =
    "# text = Voy al mar\n"
    "1\tVoy\tir\tVERB\t_\tMood=Ind\t0\troot\t_\t_\n"
    "2-3\tal\t_\t_\t_\t_\t_\t_\t_\t_\n"
    "2\ta\ta\tADP\t_\t_\t4\tcase\t_\t_\n"
    "3\tel\tel\tDET\t_\t_\t4\tdet\t_\t_\n"
    "4\tmar\tmar\tNOUN\t_\t_\t1\tobl\t_\t_\n\n";

void reads_and_writes() {
  conllu::Document document(beach);
  EXPECT(document.sentence_count() == 1 && document.write() == beach);
  EXPECT(document.text(0) == "Voy al mar");
  EXPECT(document.comments(0) == std::vector<std::string>{"# text = Voy al mar"});

  auto rows = document.rows(0);
  EXPECT(rows.size() == 5 && rows[0].tags.feats == "Mood=Ind" && rows[0].head == 0);
  EXPECT(rows[1].id.kind == conllu_Id_multiword && rows[1].id.multiword.last == 3 && !rows[1].head);
  EXPECT(rows[4].id.word == 4 && rows[4].form == "mar" && rows[4].relation == "obl");

  EXPECT(thrown<std::out_of_range>([&] { document.rows(1); }).has_value());
  EXPECT(thrown<std::out_of_range>([&] { document.comments(-1); }).has_value());
  EXPECT(conllu::Document(std::string_view()).write().empty());
}

void reports_bad_files() {
  std::string looped = beach + "1\ta\t_\t_\t_\t_\t0\troot\t_\t_\n2\tb\t_\t_\t_\t_\t2\tdep\t_\t_\n\n";
  auto error = thrown<conllu::ReadError>([&] { conllu::Document{looped}; });
  EXPECT(error && error->line == 9 && error->problem.kind == conllu_Problem_cycle);

  auto errors = conllu::check(looped + "# \xff\n");
  EXPECT(errors.size() == 2 && errors[1].what() == std::string("line 11: the line isn't UTF-8"));
}

void splits_and_joins() {
  conllu::Document document(beach);
  document.join(0, 2, 3);
  EXPECT(document.rows(0).size() == 3 && document.rows(0)[1].form == "al");
  EXPECT(document.rows(0)[1].head == 3 && document.text(0) == "Voy al mar");

  // The document keeps its own copy of these, which are gone by the time that it's written.
  document.split(0, 2, conllu::Into::multiword,
                 {{"a"}, {"el", conllu::Attachment{3, "det"}, conllu::Tags{"el", "DET"}}});
  EXPECT(document.write() == beach);

  document.join(0, 1, 4, 1, conllu::Tags{"ir al mar", "X"});
  EXPECT(document.write() == "# text = Voy al mar\n1\tVoy al mar\tir al mar\tX\t_\t_\t0\troot\t_\t_\n\n");
}

void reports_refused_edits() {
  conllu::Document document(beach);
  auto refused = thrown<conllu::Refused>([&] { document.join(0, 1, 3); });
  EXPECT(refused && refused->kind == conllu_Refusal_different_heads);
  EXPECT(refused->choices == std::vector<int64_t>{1});

  refused = thrown<conllu::Refused>([&] { document.join(0, 1, 3, 2); });
  EXPECT(refused && refused->kind == conllu_Refusal_makes_cycle && refused->choices.empty());

  refused = thrown<conllu::Refused>([&] { document.join(-1, INT64_MIN, INT64_MAX); });
  EXPECT(refused && refused->kind == conllu_Refusal_no_such_sentence);

  refused = thrown<conllu::Refused>([&] { document.split(0, 1, conllu::Into::tokens, {}); });
  EXPECT(refused && refused->kind == conllu_Refusal_too_few_words);

  auto invalid = thrown<std::invalid_argument>([&] {
    document.split(0, 1, conllu::Into::multiword, {{"\xff"}, {"b", conllu::Attachment{1, "dep"}}});
  });
  EXPECT(invalid && document.write() == beach);
}

void accepts_each_choice() {
  const std::string file =
      "1\ta\t_\t_\t_\t_\t0\troot\t_\t_\n2\tb\t_\t_\t_\t_\t1\tdep\t_\t_\n"
      "3\tc\t_\t_\t_\t_\t4\tdep\t_\t_\n4\td\t_\t_\t_\t_\t1\tdep\t_\t_\n";
  auto refused = thrown<conllu::Refused>([&] { conllu::Document(file).join(0, 2, 3); });
  EXPECT((refused && refused->choices == std::vector<int64_t>{2, 3}));
  for (int64_t choice : refused->choices) conllu::Document(file).join(0, 2, 3, choice);
}

// Each thread reads one shared document, while it edits one of its own.
void works_on_several_threads() {
  const conllu::Document shared(beach);
  std::vector<std::thread> threads;
  for (int i = 0; i < 4; i++) {
    threads.emplace_back([&] {
      for (int round = 0; round < 200; round++) {
        conllu::Document own(shared.write());
        own.join(0, 2, 4);
        EXPECT(own.rows(0).size() == 2 && own.text(0) == shared.text(0));
      }
    });
  }
  for (auto &thread : threads) thread.join();
}

void survives_a_move() {
  conllu::Document first(beach);
  conllu::Document second = std::move(first);
  EXPECT(second.write() == beach);
  EXPECT(thrown<std::logic_error>([&] { first.write(); }).has_value());
}

}  // namespace

int main() {
  reads_and_writes();
  reports_bad_files();
  splits_and_joins();
  reports_refused_edits();
  accepts_each_choice();
  works_on_several_threads();
  survives_a_move();
}
