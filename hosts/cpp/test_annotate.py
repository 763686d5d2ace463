"""Runs the built caller, on the sample and on large files. Its path is the first argument."""
import pathlib
import subprocess
import sys
import unittest

PROGRAM = sys.argv.pop(1)
SAMPLE = pathlib.Path("examples/sample.conllu").read_text(encoding="utf-8")


def run(file, *args):
    done = subprocess.run([PROGRAM, *map(str, args)], input=file, capture_output=True,
                          encoding="utf-8", timeout=60)
    return done.returncode, done.stdout, done.stderr


def row(id, form, head="_", deps="_", misc="_"):
    relation = "_" if head == "_" else "dep"
    return f"{id}\t{form}\t_\t_\t_\t_\t{head}\t{relation}\t{deps}\t{misc}\n"


class Annotate(unittest.TestCase):
    def expect_output(self, expected, file, *args):
        status, output, errors = run(file, *args)
        self.assertEqual((status, errors), (0, ""))
        # assertEqual would take minutes to show how two large files differ.
        self.assertTrue(output == expected, output[:2000])

    def test_text_and_check(self):
        self.expect_output("Voy al mar.\nSue saw New York and Al Rome.\n", SAMPLE, "text")
        self.expect_output("", SAMPLE, "check")
        self.assertEqual(run(SAMPLE.replace("SpaceAfter=No", "_", 1), "check"), (
            1, "line 5: the text has no space after this token, but MISC lacks SpaceAfter=No\n", ""))

    def test_a_join_renumbers_the_rest(self):
        _, output, _ = run(SAMPLE, "join", 1, 3, 4)
        self.assertIn("3\tNew York\tYork\tPROPN\tNNP\t_\t2\tobj\t2:obj\t_\n", output)
        self.assertIn("6\tRome\tRome\tPROPN\tNNP\t_\t5\torphan\t5.1:obj\tSpaceAfter=No\n", output)

    def test_a_join_undoes_a_split(self):
        _, output, _ = run(SAMPLE, "split", 0, 2, "multiword", "a", "el 3 det")
        self.assertIn("2-3\tal\t", output)
        self.expect_output(SAMPLE, output, "join", 0, 2, 3)

    def test_a_refusal_prints_no_file(self):
        self.assertEqual(run(SAMPLE, "join", 1, 4, 5), (
            1, "", "annotate: the words depend on different outside words, so choose the link of word 4 or 5\n"))
        self.assertEqual(run(SAMPLE, "join", 1, 4, 5, 4)[0], 0)
        self.assertEqual(run(SAMPLE, "join", 1, 4, "five")[0], 2)

    def test_a_loss_is_listed_and_can_be_agreed(self):
        file = (row("1-2", "ab", misc="A=1") + row(1, "a", 2, misc="Entity=(e1-place")
                + row(2, "b", 0, misc="A=2|Entity=e1)") + "\n")
        self.assertEqual(run(file, "join", 0, 1, 2), (1, "", (
            "annotate: the join would lose these values:\n"
            "  row 1-2, MISC: A=1\n  row 1, MISC: Entity=(e1-place\n")))
        self.expect_output(row(1, "ab", 0, misc="A=2|Entity=e1)") + "\n", file, "join", 0, 1, 2, "agree")
        self.expect_output(row(1, "ab", 0, misc="A=3|Entity=(e1-place)") + "\n",
                           file, "join", 0, 1, 2, 2, "agree", "Entity=(e1-place)", "A=3")
        self.assertEqual(run(file, "join", 0, 1, 2, "agree", "Entity=a|b"), (
            1, "", "annotate: that value can't be written in MISC\n"))
        for args in [["A=3"], [2, "A=3"], [2, 2, "agree"]]:
            self.assertEqual(run(file, "join", 0, 1, 2, *args)[0], 2)

    def test_a_correction_takes_each_column_and_action(self):
        file = row("1-2", "ab") + row(1, "a", 0, "0:dep") + row(2, "b", 1, "1:dep", "A=1|B=1") + "\n"
        self.expect_output(file, file, "correct", 0)
        self.expect_output(
            row("1-2", "ab") + "1\tf\tl\tu\tx\tF=1\t2\tr\t2:r\tM=1\n" + row(2, "b", 0, "0:d", "B=1|C=1") + "\n",
            file, "correct", 0, 1, "FORM", "f", 1, "LEMMA", "l", 1, "UPOS", "u", 1, "XPOS", "x", 1, "FEATS", "F=1",
            1, "HEAD", 2, 1, "DEPREL", "r", 1, "MISC", "M=1",
            2, "HEAD", 0, 2, "DEPS", "0:d", 2, "MISC-", "A", 2, "MISC+", "C=1")
        for args in [[], [0, 1], [0, 1, "LEMMA"], [0, 1, "lemma", "a"], [0, 1, "", "a"], ["x", 1, "LEMMA", "a"]]:
            self.assertEqual(run(file, "correct", *args)[0], 2)

    def test_a_refused_correction_says_which_rows(self):
        for args, message in [
            (["6.1", "HEAD", 2], "can't make that change to row 6.1's HEAD"),
            ([2, "HEAD", 4], "following HEAD from each of these words would lead back to it: 2, 4"),
            ([4, "HEAD", 0], "only one of these words can have HEAD 0: 2, 4"),
            (["6.1", "DEPS", "_"], "the enhanced links would no longer reach these rows: 5, 6, 6.1, 7"),
        ]:
            self.assertEqual(run(SAMPLE, "correct", 1, *args), (1, "", f"annotate: {message}\n"))

    def test_a_removal_gives_words_their_basic_links(self):
        after = "".join(line for line in SAMPLE.splitlines(keepends=True) if not line.startswith("6.1\t"))
        after = after.replace("6.1:cc", "6:cc").replace("6.1:nsubj", "2:conj").replace("6.1:obj", "6:orphan")
        self.expect_output(after, SAMPLE, "remove", 1, "6.1")
        for args in [[], [1], ["x", "6.1"], [1, "6.1", "6.2"]]:
            self.assertEqual(run(SAMPLE, "remove", *args)[0], 2)

    def test_a_refused_removal_says_why(self):
        for file, args, message in [
            (SAMPLE, [2, "6.1"], "there's no such sentence"),
            (SAMPLE, [1, "x"], "the sentence has no empty node x"),
            (SAMPLE.replace("2:nsubj\t_", "2:nsubj\tCopyOf=6.1"), [1, "6.1"],
             "these rows refer to the node in CopyOf or CxnElt: 1"),
            (row(1, "a", 0) + row("1.1", "e", misc="Entity=(e1"), [0, "1.1"],
             "the node's Entity has to be taken out first: 1.1"),
            (SAMPLE.replace("orphan", "a|b"), [1, "6.1"], "these words' DEPREL has a |, so it can't go in DEPS: 7"),
            (SAMPLE.replace("6.1:nsubj", "_"), [1, "6.1"], "the enhanced links would no longer reach these rows: 5, 7"),
        ]:
            self.assertEqual(run(file, "remove", *args), (1, "", f"annotate: {message}\n"))

    def test_a_corpus_of_a_million_words(self):
        copies = 85_000
        _, edited, _ = run(SAMPLE, "join", 1, 3, 4)
        self.expect_output(SAMPLE * (copies - 1) + edited, SAMPLE * copies, "join", 2 * copies - 1, 3, 4)

        cut = (SAMPLE * copies).rstrip("\n")
        line = cut.count("\n") + 1
        self.assertEqual(run(cut, "check"), (
            1, f"line {line}: the file is cut short, as no line feed ends this row\n", ""))

    def test_one_long_chain_with_an_empty_node_after_each_word(self):
        size = 200_000
        words = range(1, size + 1)
        comment = f"# text = {' '.join('w' for _ in words)}\n"
        file = comment + "".join(
            row(i, "w", i - 1, f"{i}.1:dep") + row(f"{i}.1", "e", deps=f"{i}:dep") for i in words)

        links = "|".join(f"1.{i}:dep" for i in words)
        joined = comment + row(1, " ".join("w" for _ in words), 0, links) + "".join(
            row(f"1.{i}", "e", deps="1:dep") for i in words)
        self.expect_output(joined + "\n", file, "join", 0, 1, size)

    def test_many_links_that_lead_back_along_one_long_chain(self):
        # Words 2 to `size` depend on the end of a chain, which hangs from word 1.
        size = 200_000
        heads = [0] + [2 * size] * (size - 1) + [1] + list(range(size + 1, 2 * size))
        file = "".join(row(i + 1, "w", head) for i, head in enumerate(heads))
        self.assertEqual(run(file, "join", 0, 1, size), (
            1, "", "annotate: the words depend on different outside words, so choose the link of word 1\n"))

    def test_one_long_cycle_of_enhanced_links_that_a_join_would_cut_off(self):
        # Word 2's DEPS lead along a chain to word 3, which is the only way to the root.
        size = 200_000
        file = row(1, "w", 0, "0:dep") + row(2, "w", 1, f"{size}:dep") + row(3, "w", 1, "1:dep") + "".join(
            row(i, "w", 1, f"{i - 1}:dep") for i in range(4, size + 1))
        after = row(1, "w", 0, "0:dep") + row(2, "w w", 1, f"1:dep|{size - 1}:dep") + "".join(
            row(i, "w", 1, f"{i - 1}:dep") for i in range(3, size))
        self.expect_output(after + "\n", file, "join", 0, 2, 3)

    def test_many_words_whose_values_clash(self):
        size, given = 200_000, 30_000
        words = range(1, size + 1)
        file = "".join(row(i, "w", i - 1, misc=f"CxnElt={i}:A,{i}:B{i}|N{i % given}={i}") for i in words)
        lost = "".join(f"  row {i}, MISC: N{i % given}={i}\n" for i in words[given:])
        self.assertTrue(run(file, "join", 0, 1, size) == (
            1, "", "annotate: the join would lose these values:\n" + lost))

        values = [f"N{i % given}=own" for i in words[:given]]
        misc = "|".join(["CxnElt=1:A," + ",".join(f"1:B{i}" for i in words)] + values)
        self.expect_output(row(1, " ".join("w" for _ in words), 0, misc=misc) + "\n",
                           file, "join", 0, 1, size, "agree", *values)

    def test_many_spellings_that_a_join_loses(self):
        size = 200_000
        words = range(1, size + 1)
        file = "".join(row(i, "w", i - 1, misc="Translit=w||LTranslit=|") for i in words)
        lost = "".join(f"  row {i}, MISC: Translit=w|\n" for i in words)
        self.assertTrue(run(file, "join", 0, 1, size) == (
            1, "", "annotate: the join would lose these values:\n" + lost))
        self.expect_output(row(1, " ".join("w" for _ in words), 0, misc="LTranslit=||Translit=||") + "\n",
                           file, "join", 0, 1, size, "agree", "Translit=||")

    def test_one_value_that_ends_in_many_bars(self):
        value = "A=" + "|" * 1_000_000
        file = row(1, "ab", 0, misc=value)
        split = row(1, "a", 0, misc=value + "|SpaceAfter=No") + row(2, "b", 1) + "\n"
        self.expect_output(split, file, "split", 0, 1, "tokens", "a", "b 1 dep")
        self.expect_output(file + "\n", split, "join", 0, 1, 2)
        self.expect_output(row(1, "ab", 0, misc="A=1") + "\n", file, "correct", 0, 1, "MISC+", "A=1")

    def test_one_long_multiword_token(self):
        size = 200_000
        before = row(f"1-{size}", "long") + "".join(row(i, "w", i - 1) for i in range(1, size + 1))
        after = row(f"1-{size + 1}", "long") + "".join(row(i, "w", i - 1) for i in range(1, size + 2))
        self.expect_output(after + "\n", before, "split", 0, size, "multiword", "w", f"w {size} dep")

    def test_many_pieces_of_a_word_with_a_long_misc(self):
        size = 30_000
        misc = "|".join(f"A{i}=1" for i in range(400_000))
        after = row(f"1-{size}", "w") + row(1, "w", 0, misc=misc) + "".join(
            row(i, "w", 1) for i in range(2, size + 1))
        self.expect_output(after + "\n", row(1, "w", 0, misc=misc),
                           "split", 0, 1, "multiword", "w", *["w 1 dep"] * (size - 1))

    def test_no_edit_reads_a_long_column_again_for_each_word(self):
        # Each column of one word is long. It's split into many words, and they're joined again.
        size = 30_000
        long = "|".join(f"A{i}=1" for i in range(400_000))
        deps = "|".join(f"0:a{i:06}" for i in range(400_000))
        file = "\t".join(["1", "w" * size, long, long, long, long, "0", long, deps, long]) + "\n\n"
        for into in ["tokens", "multiword"]:
            _, split, _ = run(file, "split", 0, 1, into, *["w 1 dep"] * (size - 1), "w")
            self.expect_output(file, split, "join", 0, 1, size)

    def test_many_corrections_to_one_long_chain(self):
        size, moved = 200_000, 20_000
        words = range(1, size + 1)
        file = "".join(row(i, "w", i - 1, f"{i - 1}:dep") for i in words)
        after = "".join(row(i, "w", head, f"{head}:dep") for i in words for head in [1 if 1 < i <= moved else i - 1])
        self.expect_output(after + "\n", file, "correct", 0, *(arg for i in words[1:moved] for arg in (i, "HEAD", 1)))

        listed = ", ".join(map(str, words))
        self.assertTrue(run(file, "correct", 0, 1, "HEAD", size) == (
            1, "", f"annotate: following HEAD from each of these words would lead back to it: {listed}\n"))
        self.assertTrue(run(file, "correct", 0, 1, "DEPS", "_") == (
            1, "", f"annotate: the enhanced links would no longer reach these rows: {listed}\n"))

    def test_many_attributes_in_the_long_cells_of_a_long_multiword_token(self):
        size, count = 200_000, 7_000
        words = "".join(row(i, "w", i - 1) for i in range(1, size + 1))

        def file(feats, misc):
            cells = ["|".join(f"A{i:06}=1" for i in numbers) for numbers in (feats, misc)]
            return f"1-{size}\tlong\t_\t_\t_\t{cells[0]}\t_\t_\t_\t{cells[1]}\n{words}\n"

        even = range(0, 2 * size, 2)
        added, removed = range(2 * size - 1, 0, -2)[:count], even[:count]
        args = [(f"1-{size}", label, f"A{i:06}=1") for i in added for label in ("FEATS+", "MISC+")]
        args += [(f"1-{size}", "MISC-", f"A{i:06}") for i in removed]
        self.expect_output(file(sorted([*even, *added]), [*even[count:], *added]),
                           file(even, even), "correct", 0, *(arg for change in args for arg in change))

    def test_a_removal_of_the_first_of_many_nodes_that_many_words_hang_from(self):
        size = 200_000
        words = range(2, size + 1)

        def nodes(count, deps, misc):
            return row(1, "w", 0, "0:dep") + "".join(
                row(f"1.{i}", "e", deps=deps(i), misc=misc(i)) for i in range(1, count + 1))

        hanging = "".join(row(i, "w", i - 1, "1.1:dep") for i in words)
        self.expect_output(
            nodes(size - 1, lambda i: "1:dep", lambda i: f"CopyOf=1.{i}")
            + "".join(row(i, "w", i - 1, f"{i - 1}:dep") for i in words) + "\n",
            nodes(size, lambda i: "1.1:dep|1:dep", lambda i: f"CopyOf=1.{i}") + hanging, "remove", 0, "1.1")

        listed = ", ".join(f"1.{i}" for i in words)
        file = nodes(size, lambda i: "1:dep", lambda i: "CopyOf=1.1") + hanging
        self.assertTrue(run(file, "remove", 0, "1.1") == (
            1, "", f"annotate: these rows refer to the node in CopyOf or CxnElt: {listed}\n"))
        file = nodes(size, lambda i: f"1.{i - 1}:dep" if i > 1 else "1:dep", lambda i: "_") + hanging
        self.assertTrue(run(file, "remove", 0, "1.1") == (
            1, "", f"annotate: the enhanced links would no longer reach these rows: {listed}\n"))


unittest.main()
