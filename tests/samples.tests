// Types for generated tests. With so few values, random pairs often share a key or a value.

pub type Name = ann | bob | cy
pub type Color = red | green | blue
