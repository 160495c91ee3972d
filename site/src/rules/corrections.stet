// The mistyped addresses that the user has agreed to correct.
import email { Email }
import json { Json }

// No correction leads to an address that needs correcting itself. Otherwise one person could have
// two corrected spellings, and subtracting one would miss the other.
pub type Corrections { pub readonly fixes: Map<Email, Email> = Map() }
  claim every _, right in @fixes { not @fixes.has(right) }

pub Corrections is Json

pub fn Corrections.new() -> Corrections { Corrections {} }

pub fn Corrections.apply(self, address: Email) -> Email {
  claim not @fixes.has(result)
  claim @fixes.has(address) or result == address

  @fixes.get(address) else address
}

pub fn Corrections.accept(edit self, wrong: Email, right: Email) {
  target = @apply(right)
  if target == wrong { return }
  var fixes = Map<Email, Email>()
  for typed, corrected in @fixes {
    invariant every from, to in fixes { @fixes.has(from) and not @fixes.has(to) and to != wrong }

    fixes[typed] = if corrected == wrong { target } else { corrected }
  }

  fixes[wrong] = target
  @fixes = fixes
}

pub fn Corrections.withdraw(edit self, wrong: Email) {
  claim not @fixes.has(wrong)

  @fixes.swap_remove(wrong)
}
