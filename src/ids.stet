// Callers are numbered from 1, in the order that they rang.
pub type CallerId = distinct Int

// Each sign-in gets a new number, so several volunteers can share a token.
pub type VolunteerId = distinct Int

// Anyone who can be in a call.
pub type Party = caller(CallerId) | volunteer(VolunteerId)
