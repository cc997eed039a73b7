// The two functions that come from glibc. libm.c answers the port.

// Each takes a whole list, since a call into the sandbox costs far more than a logarithm.
pub port Libm {
  log2(values: [F64]) readonly -> List<F64>
  exp2(values: [F64]) readonly -> List<F64>
}
