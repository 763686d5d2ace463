#!/bin/sh
# Builds the library for C++, and runs the C++ tests and README.md's examples. It runs in the package's folder.
set -eu

stet build --lib c conllu.stet -o dist/c
cc -O2 -c dist/c/conllu_rt.c -o dist/conllu_rt.o
cc -O2 -c dist/c/conllu_try.c -o dist/conllu_try.o
library="dist/conllu_rt.o dist/conllu_try.o dist/c/libconllu.a -pthread"
compile="c++ -std=c++17 -O1 -Wall -Wextra -Werror -iquote dist/c"

# The sanitizer fails the run if the wrapper leaks a result, or frees one twice.
$compile -g -fsanitize=address,undefined -fno-sanitize-recover=all hosts/cpp/tests.cpp $library -o dist/tests
dist/tests

$compile hosts/cpp/annotate.cpp $library -o dist/annotate
python3 -B hosts/cpp/test_annotate.py dist/annotate
python3 -B hosts/cpp/test_readme.py
