// Packs groups of addresses into few larger groups, without ever cutting one.
import email { Email }

// The most addresses that one message may have.
pub type Limit = Int where it >= 1

// Addresses that go in the same message.
pub type Group = List<Email>

pub spec fn all_fit(groups: [Group], limit: Limit) -> Bool {
  every group in groups { 1 <= group.size <= limit }
}

pub spec fn appearances(groups: [Group], address: Email) -> Int {
  groups.sum(group => group.count_of(address))
}

pub spec fn are_together(groups: [Group], a: Email, b: Email) -> Bool {
  any group in groups { group.has(a) and group.has(b) }
}

// Whether no two of the groups would fit in one.
pub spec fn is_tight(groups: [Group], limit: Limit) -> Bool {
  every later in 0..groups.size {
    every earlier in 0..later { groups[earlier].size + groups[later].size > limit }
  }
}

// Whether each group fits, or else is just as it was among the earlier ones.
pub spec fn fit_or_are_from(groups: [Group], limit: Limit, earlier: [Group]) -> Bool {
  every group in groups { 1 <= group.size <= limit or earlier.has(group) }
}

// Puts the largest groups in first, each in the first bin that has room for it. One that's over the
// limit gets a bin to itself.
pub fn pack(groups: [Group], limit: Limit) -> List<Group> {
  proved require every group in groups { group.size >= 1 }
  claim fit_or_are_from(result, limit, groups)
  claim is_tight(result, limit)
  claim every address: Email { appearances(result, address) == appearances(groups, address) }
  claim every a: Email {
    every b: Email {
      if are_together(groups, a, b) { are_together(result, a, b) }
    }
  }

  claim if groups.sum(group => group.size) <= limit { result.size <= 1 }

  var bins = List<Group>()
  largest_first = groups.sorted_by(group => -group.size)
  for at, group in largest_first {
    invariant fit_or_are_from(bins, limit, groups)
    invariant every address: Email {
      appearances(bins, address) == appearances(largest_first[..at], address)
    }

    invariant every a: Email {
      every b: Email {
        if are_together(largest_first[..at], a, b) { are_together(bins, a, b) }
      }
    }

    invariant bins.sum(bin => bin.size) == largest_first[..at].sum(done => done.size)

    place(edit bins, group, limit)
  }

  bins
}

fn place(edit bins: List<Group>, group: Group, limit: Limit) {
  proved require group.size >= 1
  claim every bin in bins {
    1 <= bin.size <= limit or bin == group or (old bins).has(bin)
  }

  claim if is_tight(old bins, limit) { is_tight(bins, limit) }
  claim every address: Email {
    appearances(bins, address) == appearances(old bins, address) + group.count_of(address)
  }

  claim every a: Email {
    every b: Email {
      if are_together(old bins, a, b) or (group.has(a) and group.has(b)) {
        are_together(bins, a, b)
      }
    }
  }

  claim bins.sum(bin => bin.size) == (old bins).sum(bin => bin.size) + group.size
  claim if (old bins).size <= 1 and bins.sum(bin => bin.size) <= limit { bins.size == 1 }

  match bins.find_where(bin => bin.size + group.size <= limit) {
    some(at) => bins[at].extend(group)
    none => bins.push(group)
  }
}
