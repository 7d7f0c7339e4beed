// The rules that span writing a link and reading it. The page never runs these.
part of link

spec fn is_letter_or_digit(symbol: u8) -> Bool { symbol is '0'..='9' | 'A'..='Z' | 'a'..='z' }

// Whether a link is as long as those of this size are, and its first row is too.
spec fn has_shape(link: [u8], side: Side) -> Bool {
  link.size == link_size(side)
    and link[prefix.size + 1 + side] == '-'
    and every at in prefix.size + 1..prefix.size + 1 + side { link[at] != '-' }
}

// A district's link is never read as another map, or with other numbers or signs.
pub fn is_read_as_sent(sent: District) -> District? {
  claim if result is some(opened) {
    opened.side == sent.side and opened.lots == sent.lots and every place in 0..2 * sent.side {
      count_on_sign(opened, place) == count_on_sign(sent, place)
    }
  }

  opened = try read_link(link_to(sent))
  prove opened.side == sent.side
  prove symbols_for(opened) == symbols_for(sent)
  opened
}

// A link that's cut short is never read at all.
pub fn is_refused_if_cut(sent: District, cut: Str) -> Bool {
  claim result

  whole = link_to(sent)
  if cut == whole or not whole.starts_with(cut) { return true }
  opened = read_link(cut) else return true
  proof shapes_differ(cut.bytes, opened.side, whole.bytes, sent.side)
  false
}

// A smaller map's first row ends in a hyphen, where a larger one has another cell.
proof fn shapes_differ(short: [u8], small: Side, long: [u8], large: Side) {
  require has_shape(short, small), has_shape(long, large), short.size < long.size
  claim not short.is_prefix_of(long)
}
