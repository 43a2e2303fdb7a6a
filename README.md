# drafter
A library for C that works the gates of a weighing crate, to sort sheep into pens.
