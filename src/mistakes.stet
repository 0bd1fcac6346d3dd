// What's wrong with a template, in words for its author.

// The code that reads one mark or one declaration fails with this, since it doesn't know its line.
pub data Mistake { message: Text }

// Why a whole template is refused.
pub data Error { line: Int, message: Text }
