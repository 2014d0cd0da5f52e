// What can be wrong with the roster or the plan. Whoever reports it knows which file to name.

// The file is refused, and nothing is laid out.
pub data Mistake { line: Int?, message: Text }

// The book is still laid out, but may not be the one that was meant.
pub data Warning { line: Int?, message: Text }
