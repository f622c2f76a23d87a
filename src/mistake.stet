// Why something that the user typed or asked for was refused, in words to show her.
pub data Mistake { message: Text }

pub fn mistake(message: Str) -> Mistake { Mistake { message } }
