# patchwaves

Moves software updates through successive groups of servers, and advances only after each group has run them without trouble for long enough.
