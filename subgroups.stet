// Finds the kinds of records whose outcome differs most from the rest.

pub module
