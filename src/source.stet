// Input files, places in them, and the mistakes that are reported at those places.

pub data Source { name: Text, text: Text }

// Lines and columns count from 1.
pub data Place { file: Text, line: Int, column: Int }

pub data Problem { place: Place, message: Text }

// Why some input was refused.
pub data Refusal { problems: List<Problem> }

pub fn Place.file_and_line(self) -> Text { "{@file}:{@line}" }

pub fn Problem.describe(self) -> Text { "{@place.file_and_line()}:{@place.column}: {@message}" }
