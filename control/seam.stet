// What the operator asks for.
import ./settings { Needle }

pub data Seam {
  // Where the needle stops. Down holds the cloth in place while it's turned.
  needle: Needle = :down,
}
