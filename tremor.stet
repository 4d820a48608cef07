// A small filter that says whether a file of event times certainly has none in a range.

pub module
