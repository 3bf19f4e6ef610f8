// The radio rules, as functions of plain values. Frequencies are whole kilohertz, so every sum and
// comparison is exact.

// Up to 100 GHz, which is far above any microphone.
pub type Khz = Int where 1 <= it <= 100_000_000
