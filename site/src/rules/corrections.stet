// The mistyped addresses that the user has agreed to correct.
import email { Email }
import json { Json }

// No correction leads to an address that needs correcting itself. Otherwise one person could have
// two corrected spellings, and subtracting one would miss the other.
pub type Corrections { pub readonly fixes: Map<Email, Email> = Map() }
  claim every _, right in @fixes { not @fixes.has(right) }

pub Corrections is Json

pub fn Corrections.new() -> Corrections {
  claim result.fixes.is_empty()

  Corrections {}
}

pub fn Corrections.apply(self, address: Email) -> Email {
  claim not @fixes.has(result)
  claim @fixes.has(address) or result == address
  claim if @fixes.has(address) { @fixes.get(address) == result }

  @fixes.get(address) else address
}

pub fn Corrections.accept(edit self, wrong: Email, right: Email) {
  // The typo reads as the right address, or as what that was itself corrected to.
  spec meant = old @apply(right)
  claim @apply(wrong) == if meant == wrong { right } else { meant }

  // Subtracting or blocking either spelling reaches the other.
  claim @apply(wrong) == @apply(right)

  // Whatever read as the typo follows it, and every other address is left alone.
  claim every other: Email {
    earlier = old @apply(other)
    other == wrong or @apply(other) == if earlier == wrong { @apply(wrong) } else { earlier }
  }

  // If this reverses an earlier fix, the user has changed their mind.
  if @apply(right) == wrong { @withdraw(right) }
  target = @apply(right)
  if target == wrong { return }
  var fixes = Map<Email, Email>()
  for typed, corrected in @fixes {
    invariant every from, to in fixes { @fixes.has(from) and not @fixes.has(to) and to != wrong }
    invariant every from, to in @fixes {
      _rest.has(from) or fixes.get(from) == if to == wrong { target } else { to }
    }

    fixes[typed] = if corrected == wrong { target } else { corrected }
  }

  fixes[wrong] = target
  @fixes = fixes
}

pub fn Corrections.withdraw(edit self, wrong: Email) {
  claim not @fixes.has(wrong)
  claim every other: Email {
    other == wrong or @fixes.get(other) == (old @fixes).get(other)
  }

  @fixes.swap_remove(wrong)
}
