import ./jury { Stir }

// Something that happens in court. Its words and its effect are one value, so a story can't be
// given the words without the jury having felt the effect.
pub data Event { telling: Literal, stirs: List<Stir> }
