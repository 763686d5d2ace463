// A small caller. It reads a file from standard input, and does one thing with it.
#include <algorithm>
#include <charconv>
#include <cstdio>
#include <iostream>
#include <map>

#include "conllu.hpp"

namespace {

const char usage[] = R"(usage: annotate COMMAND < FILE
  check                                         list the bad sentences
  text                                          print each sentence's text
  join SENTENCE FIRST LAST [KEEP] [agree VALUE...]
                                                print the file with some words joined
  split SENTENCE WORD tokens|multiword PIECE... print the file with a word split
  correct SENTENCE [ROW COLUMN VALUE]...        print the file with some cells changed
  remove SENTENCE ID                            print the file without one empty node, such as 5.1

Sentences are counted from 0, and words go by their IDs. The piece that keeps the word's link is
just a FORM, and each other one is "FORM HEAD RELATION".

A join that would lose annotation is refused, and lists it, unless you agree. Each VALUE, of which
there may be none, is your own NAME=TEXT for a name that clashes, or for a CorrectForm or a
Translit that would be lost.

A correction names each ROW by its ID, and each COLUMN as in LEMMA or DEPREL. With FEATS+ or MISC+,
the VALUE is one attribute to set, and with FEATS- or MISC- it's one name to remove.
)";

struct BadUsage {};

std::optional<int64_t> to_number(std::string_view text) {
  int64_t number;
  auto [end, error] = std::from_chars(text.data(), text.data() + text.size(), number);
  if (error != std::errc() || end != text.data() + text.size()) return std::nullopt;
  return number;
}

int64_t number(std::string_view text) {
  if (auto parsed = to_number(text)) return *parsed;
  throw BadUsage{};
}

conllu::Piece piece(const std::string &text) {
  size_t second = text.rfind(' ');
  if (second == std::string::npos || second == 0) return {text};
  size_t first = text.rfind(' ', second - 1);
  if (first == std::string::npos) return {text};

  auto head = to_number(text.substr(first + 1, second - first - 1));
  if (!head) return {text};
  return {text.substr(0, first), conllu::Attachment{*head, text.substr(second + 1)}};
}

conllu::Change change(const std::string &row, std::string label, const std::string &value) {
  static const std::map<std::string, conllu_Column> columns = {
      {"ID", conllu_Column_id},     {"FORM", conllu_Column_form},       {"LEMMA", conllu_Column_lemma},
      {"UPOS", conllu_Column_upos}, {"XPOS", conllu_Column_xpos},       {"FEATS", conllu_Column_feats},
      {"HEAD", conllu_Column_head}, {"DEPREL", conllu_Column_relation}, {"DEPS", conllu_Column_deps},
      {"MISC", conllu_Column_misc},
  };

  auto action = conllu::Action::replace;
  if (!label.empty() && (label.back() == '+' || label.back() == '-')) {
    action = label.back() == '+' ? conllu::Action::set : conllu::Action::remove;
    label.pop_back();
  }

  auto column = columns.find(label);
  if (column == columns.end()) throw BadUsage{};
  return {row, column->second, value, action};
}

std::string read_input() {
  std::string input;
  char chunk[1 << 16];
  while (size_t size = std::fread(chunk, 1, sizeof chunk, stdin)) input.append(chunk, size);
  if (std::ferror(stdin)) throw std::runtime_error("can't read the input");
  return input;
}

int check() {
  auto errors = conllu::check(read_input());
  for (const auto &error : errors) std::cout << error.what() << "\n";
  return errors.empty() ? 0 : 1;
}

void print_text() {
  conllu::Document document(read_input());
  for (int64_t i = 0; i < document.sentence_count(); i++) std::cout << document.text(i) << "\n";
}

void join(const std::vector<std::string> &args) {
  int64_t sentence = number(args[1]), first = number(args[2]), last = number(args[3]);
  auto agree = std::find(args.begin() + 4, args.end(), "agree");
  if (agree - args.begin() > 5) throw BadUsage{};
  auto keep = agree - args.begin() == 5 ? std::optional(number(args[4])) : std::nullopt;
  std::optional<conllu::Agreement> agreement;
  if (agree != args.end()) agreement = conllu::Agreement{std::vector(agree + 1, args.end())};

  conllu::Document document(read_input());
  document.join(sentence, first, last, keep, {}, agreement);
  std::cout << document.write();
}

void split(const std::vector<std::string> &args) {
  int64_t sentence = number(args[1]), word = number(args[2]);
  if (args[3] != "tokens" && args[3] != "multiword") throw BadUsage{};
  auto into = args[3] == "tokens" ? conllu::Into::tokens : conllu::Into::multiword;
  std::vector<conllu::Piece> pieces;
  for (size_t i = 4; i < args.size(); i++) pieces.push_back(piece(args[i]));

  conllu::Document document(read_input());
  document.split(sentence, word, into, pieces);
  std::cout << document.write();
}

void correct(const std::vector<std::string> &args) {
  int64_t sentence = number(args[1]);
  std::vector<conllu::Change> changes;
  for (size_t i = 2; i < args.size(); i += 3) changes.push_back(change(args[i], args[i + 1], args[i + 2]));

  conllu::Document document(read_input());
  document.correct(sentence, changes);
  std::cout << document.write();
}

void remove_node(const std::vector<std::string> &args) {
  int64_t sentence = number(args[1]);

  conllu::Document document(read_input());
  document.remove(sentence, args[2]);
  std::cout << document.write();
}

int run(const std::vector<std::string> &args) {
  std::string command = args.empty() ? "" : args[0];
  if (command == "check" && args.size() == 1) return check();

  if (command == "text" && args.size() == 1) print_text();
  else if (command == "join" && args.size() >= 4) join(args);
  else if (command == "split" && args.size() >= 4) split(args);
  else if (command == "correct" && args.size() % 3 == 2) correct(args);
  else if (command == "remove" && args.size() == 3) remove_node(args);
  else throw BadUsage{};
  return 0;
}

}  // namespace

int main(int argc, char **argv) {
  try {
    int status = run({argv + 1, argv + argc});
    if (!std::cout.flush()) throw std::runtime_error("can't write the output");
    return status;
  } catch (const BadUsage &) {
    std::cerr << usage;
    return 2;
  } catch (const std::exception &error) {
    std::cerr << "annotate: " << error.what() << "\n";
    return 1;
  }
}
