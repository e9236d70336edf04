// Something that's wrong with the input, in words for whoever has to mend it.
pub data Problem { message: Text }

pub fn refuse(take message: Text) -> never { fail Problem { message } }
