// Directs the gates of a weighing crate that sorts sheep into three pens.
