// What a preview is made of.

// A warning is of something that she may not have meant.
pub type Tone = plain | warning

pub data Sentence { text: Text, tone: Tone }

pub fn plain(text: Str) -> Sentence { Sentence { text, tone: :plain } }

pub fn warning(text: Str) -> Sentence { Sentence { text, tone: :warning } }
