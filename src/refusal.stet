// Why a command can't do its job, in words for the designer. It's printed, and the exit code is 2.
pub data Refusal { message: Text }
