// Reads, checks, edits and writes sentences in CoNLL-U.
