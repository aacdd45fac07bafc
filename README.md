# causereport
A Stet package that renders trees of errors, folding repetition and grouping the failures that share
a root cause.
