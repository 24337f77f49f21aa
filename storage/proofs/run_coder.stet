// Why the tuned coder and decoder follow the format.

part of run_coder

// The tokens from `at` on stand for the block's bytes from `filled` on.
spec fn is_rest(code: [u8], at: Int, block: [u8], filled: Int) -> Bool {
  opaque
  0 <= at <= code.size and 0 <= filled <= block.size and expand(code[at..]) == block[filled..]
}

proof fn rest_is_in_bounds(code: [u8], at: Int, block: [u8], filled: Int) {
  require is_rest(code, at, block, filled)
  claim 0 <= at <= code.size, 0 <= filled <= block.size
  claim if at == code.size { filled == block.size }
}

// Whether the token at `at` stands for the block's bytes from `filled` on, as far as it goes.
spec fn is_token(code: [u8], at: Int, header: Header, block: [u8], filled: Int) -> Bool {
  body = at + header.size
  at >= 0
    and header_at(code, at) == header
    and at + header.token_size() <= code.size
    and 0 <= filled <= block.size - header.length()
    and every i in filled..filled + header.length() {
      block[i] == code[if header.is_run() { body } else { body + i - filled }]
    }
}

proof fn next_token(code: [u8], at: Int, block: [u8], filled: Int) {
  require is_rest(code, at, block, filled), at < code.size
  claim header_at(code, at) is some(header)
    and is_token(code, at, header, block, filled)
    and is_rest(code, at + header.token_size(), block, filled + header.length())

  unfold is_rest(code, at, block, filled)
  unfold expand(code[at..])
  prove header_at(code[at..], 0) == header_at(code, at)
  if header_at(code, at) is some(header) {
    end = at + header.token_size()
    prove code[at..][header.token_size()..] == code[end..]
    prove block[filled..][..header.length()] == header.bytes(code[at..])
    prove expand(code[end..]) == block[filled + header.length()..]
  }
}

// The block is right as far as `filled`, and no token has strayed over `lanes` bytes past that.
spec fn is_filled(block: [u8], wanted: [u8], filled: Int, background: u8?) -> Bool {
  0 <= filled <= block.size
    and block.size == wanted.size
    and (every i in 0..filled { block[i] == wanted[i] })
    and if background is some(byte) {
      every i in filled + lanes..block.size { block[i] == byte }
    }
}
