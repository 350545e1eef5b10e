// Promises that can't be honored until a manager has looked at them.
