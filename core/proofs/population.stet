part of population

proof fn same_start(all: [Point], start: [Point], rest: [Point]) {
  require is_permutation(all, start + rest),
    start.size <= all.size,
    identical(all[..start.size], start)

  claim is_permutation(all[start.size..], rest)

  prove identical(all, start + all[start.size..])
}
