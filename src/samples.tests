// Feature values that the tests of the core share.
import ./cells { Value }

pub const sg = Value { feature: 0, name: "sg" }
pub const pl = Value { feature: 0, name: "pl" }
pub const nom = Value { feature: 1, name: "nom" }
pub const acc = Value { feature: 1, name: "acc" }
pub const gen = Value { feature: 1, name: "gen" }
