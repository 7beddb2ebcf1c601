// Says that a reject was pasted just like other rows, and lets her tell them apart.
