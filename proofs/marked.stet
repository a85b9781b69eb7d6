// Why the marked rows are shown all that fits them.

part of evidence
