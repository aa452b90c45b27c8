// How the scripts in this folder fail. It has no `main`, so it isn't run as one.

pub data Mismatch { expected: Text }

pub fn check(holds: Bool, expected: Str) {
  if not holds { fail Mismatch { expected } }
}
