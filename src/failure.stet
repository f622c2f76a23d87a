// Why the program has to stop, in words to print as it exits.
pub data Failure { message: LogLine }
