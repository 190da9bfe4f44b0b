// What a channel is meant for, and what a speaker is. A `sub` is a subwoofer.
pub type Kind = main | sub
