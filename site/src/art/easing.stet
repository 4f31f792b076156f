// How far through something is, from 0 to 1.
pub fn progress(ms: Int, whole_ms: Int) -> F64 { (F64(ms) / F64(whole_ms)).clamp(0.0, 1.0) }

// The same, but starting and stopping gently.
pub fn eased(ms: Int, whole_ms: Int) -> F64 {
  share = progress(ms, whole_ms)
  share * share * (3.0 - 2.0 * share)
}
