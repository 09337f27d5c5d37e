// The GNU C library's exp and log. glibc.c answers the port.

pub port Glibc {
  // Each call crosses to another process, so this takes a whole list.
  exp_each(edit values: [F64]) readonly
  log(value: F64) readonly -> F64
}
