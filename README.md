# watchpoints

A Stet package that watches any number of memory ranges on a machine with four watch registers, and
covers the rest with page traps.
