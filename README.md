# Number Line Expedition

A terminal game of finding fractions and decimals on a number line that zooms without end.
