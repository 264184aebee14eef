// Watches any number of memory ranges on a machine that has only four watch registers.

pub module
