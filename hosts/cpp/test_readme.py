"""Runs README.md's examples as they're shown, against the library that's built in dist/."""
import pathlib
import re
import subprocess
import tempfile
import unittest

ROOT = pathlib.Path.cwd()
BLOCKS = re.findall(r"^```(\w+)\n(.*?)^```$", (ROOT / "README.md").read_text(encoding="utf-8"), re.M | re.S)

# Each C++ block that starts with a file's name is a whole program.
PROGRAMS = {named[1]: text for kind, text in BLOCKS if (named := re.match(r"// (\w+\.cpp)\n", text))}

# Each of these is a command, and what it prints.
COMMANDS = [command for kind, text in BLOCKS if kind == "console"
            for command in re.findall(r"^\$ (.*)\n((?:(?!\$ ).*\n)*)", text, re.M)]


class Readme(unittest.TestCase):
    maxDiff = None

    def setUp(self):
        folder = tempfile.TemporaryDirectory()
        self.addCleanup(folder.cleanup)
        self.folder = pathlib.Path(folder.name)
        (self.folder / "dist").mkdir()
        for path in ["examples", "hosts", "dist/c", "dist/conllu_rt.o", "dist/conllu_try.o"]:
            (self.folder / path).symlink_to(ROOT / path)

    def expect_output(self, command, expected):
        done = subprocess.run(command, shell=True, cwd=self.folder, stdout=subprocess.PIPE,
                              stderr=subprocess.STDOUT, encoding="utf-8", timeout=120)
        self.assertEqual(done.stdout, expected, command)
        self.assertEqual(done.returncode, 1 if expected.startswith("annotate: ") else 0, command)

    def test_each_command_prints_what_is_shown(self):
        self.assertEqual(sorted(PROGRAMS), ["editor.cpp", "example.cpp"])
        for name, text in PROGRAMS.items():
            (self.folder / name).write_text(text, encoding="utf-8")
        for command, output in COMMANDS:
            self.expect_output(command, output)

    def test_each_short_example_prints_what_is_shown(self):
        start = re.match(r"(?s:.*)int main\(\) {\n.*\n.*\n", PROGRAMS["example.cpp"])[0]
        (build, _), (run, _) = COMMANDS[:2]
        examples = [(text, BLOCKS[i + 1][1]) for i, (kind, text) in enumerate(BLOCKS)
                    if kind == "cpp" and text not in PROGRAMS.values()]
        self.assertTrue(examples)
        for text, output in examples:
            (self.folder / "example.cpp").write_text(start + text + "}\n", encoding="utf-8")
            self.expect_output(f"{build} && {run}", output)


unittest.main()
