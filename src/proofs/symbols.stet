// Why a remembered symbol always stands for the sound that's listed for it.
part of lesson

spec fn symbol_end(line: [u8], at: Int) -> Int {
  decreases line.size - at
  claim result >= at and (at > line.size or result <= line.size)

  if 0 <= at < line.size and not is_blank(line[at]) { symbol_end(line, at + 1) } else { at }
}

// The runs of bytes between the blanks.
spec fn symbols_from(line: [u8], at: Int) -> List<List<u8>> {
  decreases line.size - at

  if not (0 <= at < line.size) { return [] }
  if is_blank(line[at]) { return symbols_from(line, at + 1) }
  end = symbol_end(line, at + 1)
  [line[at..end]] + symbols_from(line, end)
}

spec fn is_sound_of(sound: Sound, bytes: [u8], listed: Map<Text, Sound>) -> Bool {
  any symbol, its_sound in listed { symbol == bytes and its_sound == sound }
}

spec fn are_sounds_of(sounds: [Sound], symbols: [List<u8>], listed: Map<Text, Sound>) -> Bool {
  sounds.size == symbols.size
    and every at, sound in sounds { is_sound_of(sound, symbols[at], listed) }
}

spec fn are_listed(recents: [Recent], listed: Map<Text, Sound>) -> Bool {
  every recent in recents {
    recent.symbol == 0 or any symbol, sound in listed {
      packed_symbol(symbol) == recent.symbol and sound == recent.sound
    }
  }
}

spec fn packed_symbol(symbol: [u8]) -> Int {
  claim result >= 1 and (result == 1) == (symbol.size == 0)
  claim symbol.size >= 8 or result < 2 << (8 * symbol.size)

  last = symbol.last() else return 1
  256 * packed_symbol(symbol[..symbol.size - 1]) + last
}

proof fn packs_apart(a: [u8], b: [u8]) {
  claim if packed_symbol(a) == packed_symbol(b) { a == b }

  if a.size > 0 and b.size > 0 { packs_apart(a[..a.size - 1], b[..b.size - 1]) }
}
