// Input that can't be used, with a message that tells the user where and why.
pub data Refusal { message: Text }

pub fn refusal(message: Str) -> Refusal { Refusal { message } }
