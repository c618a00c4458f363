// A step of the long division is linear.

part of signature

pub proof fn append_adds(challenge: Challenge, s: Signature, t: Signature, a: u8, b: u8) {
  claim challenge.append(s ^ t, a ^ b) == challenge.append(s, a) ^ challenge.append(t, b)

  prove u8((s ^ t) >> 56) == u8(s >> 56) ^ u8(t >> 56)

  field.factors_add(challenge.low_terms, u8(s >> 56), u8(t >> 56))
}

pub proof fn append_scales(challenge: Challenge, s: Signature, byte: u8, factor: u8) {
  claim field.scale(challenge.append(s, byte), factor)
    == challenge.append(field.scale(s, factor), field.multiply(byte, factor))

  top = u8(s >> 56)
  field.scale_distributes((s <<% 8) | byte, field.scale(challenge.low_terms, top), factor)
  field.scale_associates(challenge.low_terms, top, factor)
  field.scale_is_bytewise(s, byte, factor)
}
