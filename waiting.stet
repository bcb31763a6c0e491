// The cores that found nothing to do, for each tenant in the order that they began to wait.
import masks
import ./chains { Chains, no_list }

// For claims. Each tenant's list has the tenant's own number, so a core in no list waits for none.
pub const no_tenant = no_list

pub type Waiting {
  cores: Chains,
  pub readonly core_count: Size,
  marks: List<u64>,  // A bit for each tenant that may have a core to give up, and has one waiting.

  // Whether each tenant has refused an offer that still stands.
  pub readonly has_refused: ProofOnly<List<Bool>>,
}
  claim @cores.items == @core_count
  claim @cores.list_count() == @has_refused.size <= 64 * @marks.size
  claim every tenant in 0..64 * @marks.size {
    if is_marked(@marks, tenant) { @has_core_for(tenant) }
  }
  claim every core in 0..@core_count {
    tenant = @cores.places[core].list
    tenant == no_tenant or is_marked(@marks, tenant) or @has_refused[tenant]
  }
  claim every method {
    @core_count == old @core_count and @has_refused.size == old @has_refused.size
  }

pub fn Waiting.new(core_count: Size, tenant_count: Size) -> Waiting {
  claim result.core_count == core_count and result.has_refused.size == tenant_count
  claim every core in 0..core_count { result.tenant_of(core) == no_tenant }

  Waiting {
    cores: Chains.new(core_count, tenant_count),
    core_count,
    marks: List.filled(tenant_count.ceil_div(64), 0),
    has_refused: proof_only(range_list(0, tenant_count).map(_ => false)),
  }
}

pub inline fn Waiting.add(edit self, tenant: Size, core: Size) {
  proved require tenant < @has_refused.size and core < @core_count and @tenant_of(core) == no_tenant

  claim @tenant_of(core) == tenant and @same_cores(old self, except: core)
  claim @has_refused == (old @has_refused).with_item_at(tenant, false)

  @cores.add(tenant, core)
  @marks[tenant >> 6] |= u64(1) << (tenant & 63)
  @has_refused = proof_only(@has_refused.with_item_at(tenant, false))
  prove every each in 0..64 * @marks.size {
    is_marked(@marks, each) == (each == tenant or is_marked(old @marks, each))
  }
}

pub inline fn Waiting.has_any(self, tenant: Size) -> Bool {
  proved require tenant < @has_refused.size

  claim result == @has_core_for(tenant)

  @cores.newest(tenant) < @core_count
}

pub inline fn Waiting.take_newest(edit self, tenant: Size) -> Size? {
  proved require tenant < @has_refused.size

  claim if result is some(core) {
    (old self).tenant_of(core) == tenant
      and @tenant_of(core) == no_tenant
      and @same_cores(old self, except: core)
  } else {
    identical(self, old self) and not @has_core_for(tenant)
  }

  claim @has_refused == old @has_refused

  core = @cores.newest(tenant)
  if core >= @core_count { return none }
  @remove(tenant, core)
  core
}

pub inline fn Waiting.remove(edit self, tenant: Size, core: Size) {
  proved require @tenant_of(core) == tenant

  claim @tenant_of(core) == no_tenant and @same_cores(old self, except: core)
  claim @has_refused == old @has_refused

  @cores.remove(core)
  @marks[tenant >> 6] &= ~(u64(Int(@cores.newest(tenant) >= @core_count)) << (tenant & 63))
  prove every each in 0..64 * @marks.size {
    is_marked(@marks, each)
      == (is_marked(old @marks, each) and (each != tenant or @has_core_for(tenant)))
  }
}

// Offers the waiting cores to `give_up`, with their tenants, by tenant and then oldest first. If it
// returns false, that tenant keeps the rest, and they aren't offered again until another joins
// them or `forget_refusal` is called.
pub inline fn Waiting.offer(edit self, give_up: fn(Size, Size) -> Bool) {
  claim every core in 0..@core_count {
    tenant = @tenant_of(core)
    tenant == no_tenant or (tenant == (old self).tenant_of(core) and @has_refused[tenant])
  }

  for word in 0..@marks.size {
    invariant @has_shrunk_from(old self)
    invariant every each in 0..@marks.size {
      @marks[each] == if each < word { 0 } else { (old @marks)[each] }
    }

    invariant every tenant in 64 * word..64 * @marks.size {
      if is_marked(old @marks, tenant) { @has_core_for(tenant) }
    }

    invariant every core in 0..@core_count {
      tenant = @tenant_of(core)
      tenant == no_tenant
        or @has_refused[tenant]
        or (tenant >= 64 * word and is_marked(old @marks, tenant))
    }

    var left = replace(edit @marks[word], 0)

    // One loop covers all of the tenants, since the end of a loop for each is hard to predict.
    while left != 0 {
      invariant @has_shrunk_from(old self)
      invariant every tenant in 64 * word..64 * @marks.size {
        if is_to_come(old @marks, word, left, tenant) { @has_core_for(tenant) }
      }

      invariant every core in 0..@core_count {
        tenant = @tenant_of(core)
        tenant == no_tenant or @has_refused[tenant] or is_to_come(old @marks, word, left, tenant)
      }

      tenant = word * 64 + masks.first_set_bit(left)
      prove is_to_come(old @marks, word, left, tenant)
      core = @cores.oldest(tenant)
      var is_last = true
      if give_up(tenant, core) {
        is_last = @cores.after(core) >= @core_count
        @cores.remove(core)
      } else {
        @has_refused = proof_only(@has_refused.with_item_at(tenant, true))
      }

      proof first_mark_goes(left, is_last)
      left &= left - u64(Int(is_last))
    }
  }
}

// Has a tenant's waiting cores offered again, even if it has refused to give them up.
pub inline fn Waiting.forget_refusal(edit self, tenant: Size) {
  proved require tenant < @has_refused.size

  claim every core in 0..@core_count { @tenant_of(core) == (old self).tenant_of(core) }
  claim @has_refused == (old @has_refused).with_item_at(tenant, false)

  has_any = @has_any(tenant)
  if has_any { @marks[tenant >> 6] |= u64(1) << (tenant & 63) }
  @has_refused = proof_only(@has_refused.with_item_at(tenant, false))
  prove every each in 0..64 * @marks.size {
    is_marked(@marks, each) == ((has_any and each == tenant) or is_marked(old @marks, each))
  }
}

// The claims above are written in these terms.

// The tenant that a core is waiting for, or else `no_tenant`.
pub spec fn Waiting.tenant_of(self, core: Int) -> Int {
  if 0 <= core < @core_count and @cores.places.get(core) is some(place) {
    place.list
  } else {
    no_tenant
  }
}

pub spec fn Waiting.has_core_for(self, tenant: Int) -> Bool {
  any core in 0..@core_count { @tenant_of(core) == tenant }
}

pub spec fn Waiting.same_cores(self, other: Waiting, except: Int) -> Bool {
  every core in 0..@core_count { core == except or @tenant_of(core) == other.tenant_of(core) }
}

spec fn Waiting.has_shrunk_from(self, before: Waiting) -> Bool {
  @cores.items == @core_count == before.core_count
    and @marks.size == before.marks.size
    and @cores.list_count() == @has_refused.size == before.has_refused.size
    and every core in 0..@core_count {
      @tenant_of(core) == no_tenant or @tenant_of(core) == before.tenant_of(core)
    }
}

spec fn is_marked(marks: [u64], tenant: Int) -> Bool {
  0 <= tenant < 64 * marks.size and has_bit(marks[tenant / 64], tenant % 64)
}

// Whether an offer has yet to finish with a tenant, when `left` is what's left of a word.
spec fn is_to_come(marks: [u64], word: Int, left: u64, tenant: Int) -> Bool {
  if tenant < 64 * (word + 1) {
    has_bit(left, tenant - 64 * word)
  } else {
    is_marked(marks, tenant)
  }
}

proof fn first_mark_goes(left: u64, is_last: Bool) {
  spec first = masks.first_set_bit(left)

  require left != 0

  claim every k in 0..64 {
    has_bit(left & (left -% u64(Int(is_last))), k)
      == (has_bit(left, k) and not (is_last and k == first))
  } by bits
}
