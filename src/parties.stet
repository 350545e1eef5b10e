// Entries that a manager has closed as the same party as another.
