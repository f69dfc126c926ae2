// Caps on how slow a chain may be.
import ./micros { Micros }

// The most that the worst age and the worst reaction may be. Either is none if it has no cap.
pub data Limits { age: Micros? = none, reaction: Micros? = none }
