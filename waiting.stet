// The cores that found nothing to do, for each tenant in the order that they began to wait.
import masks
import ./chains { Chains }

pub type Waiting {
  cores: Chains,
  core_count: Size,
  marks: List<u64>,  // A bit for each tenant that may have a core to give up, and has one waiting.
}

pub fn Waiting.new(core_count: Size, tenant_count: Size) -> Waiting {
  Waiting {
    cores: Chains.new(core_count, tenant_count),
    core_count,
    marks: List.filled(tenant_count.ceil_div(64), 0),
  }
}

pub inline fn Waiting.add(edit self, tenant: Size, core: Size) {
  @cores.add(tenant, core)
  @marks[tenant >> 6] |= u64(1) << (tenant & 63)
}

pub inline fn Waiting.take_newest(edit self, tenant: Size) -> Size? {
  core = @cores.newest(tenant)
  if core >= @core_count { return none }
  @cores.remove(core)
  @marks[tenant >> 6] &= ~(u64(Int(@cores.newest(tenant) >= @core_count)) << (tenant & 63))
  core
}

// Offers the waiting cores to `give_up`, with their tenants, by tenant and then oldest first. If it
// returns false, that tenant keeps the rest, and they aren't offered again until another joins
// them.
pub inline fn Waiting.offer(edit self, give_up: fn(Size, Size) -> Bool) {
  for word, edit marks in @marks {
    var left = replace(edit marks, 0)

    // One loop covers all of the tenants, since the end of a loop for each is hard to predict.
    while left != 0 {
      tenant = word * 64 + masks.first_set_bit(left)
      core = @cores.oldest(tenant)
      var is_last = true
      if give_up(tenant, core) {
        is_last = @cores.after(core) >= @core_count
        @cores.remove(core)
      }

      left &= left - u64(Int(is_last))
    }
  }
}
