// How much a loan can hold. Nothing is ever removed, so room that's been taken is gone for good.

pub const for_faces = 1_000
pub const for_handovers = 1_000
pub const for_pictures = 20_000
pub const for_damages = 10_000
