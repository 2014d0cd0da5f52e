// Something wrong in the roster or the plan. Whoever catches it knows which file to name.
pub data Mistake { line: Int?, message: Text }
