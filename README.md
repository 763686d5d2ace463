# conllu

A library for C++ programs that reads and writes CoNLL-U, and splits and joins its words.
