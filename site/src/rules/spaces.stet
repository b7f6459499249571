// For proofs that breaking a text up loses nothing but its spaces.

pub spec fn without_spaces(text: [u8]) -> [u8] { text.filter(it => not it.is_space()) }

pub proof fn words_lose_only_spaces(text: [u8]) {
  decreases text.size
  claim text.word_list().flat_map(word => word) == without_spaces(text)

  spec start = text.word_start(0)
  prove without_spaces(text[..start]) == []
  if start < text.size {
    spec end = text.word_end(start + 1)
    words_lose_only_spaces(text[end..])
    prove without_spaces(text[start..end]) == text[start..end]
  }
}
