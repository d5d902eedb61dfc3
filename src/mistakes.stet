// How any module refuses a line.

// A line that can't be carried out. It has changed nothing.
pub data Mistake { message: Text }
