# Shuffles Done by Hand

A Stet package that models riffles, cuts, overhand shuffles and pile deals on any items, and
measures how much of the original order a routine leaves behind.
