// Why a warning that lists some names contains each of them.
part of doubts

proof fn stays_inside(before: [u8], text: [u8], after: [u8], name: [u8]) {
  require text.contains(name)
  claim (before + text + after).contains(name)

  prove every at in 0..=text.size {
    if appears_at(text, name, at) { appears_at(before + text + after, name, before.size + at) }
  }
}

proof fn lists_each(names: [[u8]], separator: [u8], at: Int) {
  require 0 <= at < names.size
  claim names.join(separator).contains(names[at])

  spec last = names.size - 1
  if at == last {
    prove appears_at(names.join(separator), names[at], names.join(separator).size - names[at].size)
  } else {
    lists_each(names[..last], separator, at)
    stays_inside([], names[..last].join(separator), separator + names[last], names[at])
  }
}
