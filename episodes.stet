// Sorts one subject's events into episodes, by a table of rules.

pub module
