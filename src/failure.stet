// Why the program ends with status 1, in words for standard error.
pub data Failure { message: LogLine }
